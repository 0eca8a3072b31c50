expect read_resistance(each("open", "OPEN", "OL", "9.9E+37", "-9.9E+37", "-9.91E+37")) == :open
expect read_resistance(each("", "NaN", "-0.2", "-9.89E+37", "1,5", "ERR")) is none
expect read_celsius(each("9.9E+37", "-9.9E+37", "NaN", "inf")) is none
