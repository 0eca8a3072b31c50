// The keys that a technician acts with, and the questions that come before each decision.
import extra/term_ui as ui
import ./app { App, SaveUnderWay }
import ./board { Channel }
import ./decisions { Decision }
import ./sample_panel
import ./styles

// An undo holds the position of its decision, since the log may change while the question is open.
// `undo` is about the chosen sample, and `undo_misfit` about a decision that doesn't fit the log.
pub type Question = remove | dismiss | undo(Size) | undo_misfit(Size)

// The answer to a key. An alert stays until the next key, and the others for a few seconds.
pub data Notice { kind: NoticeKind, text: Text }

pub type NoticeKind = confirmation | refusal | alert

pub data Exchange {
  question: Question? = none,
  // The first is shown. There's a second only if the demo's logger has failed behind an alert.
  notices: List<Notice> = [],
}

// Whether an open `undo` is about the latest standing decision of the sample in this row.
pub spec fn Exchange.suits(self, state: App, row: Size) -> Bool {
  if @question is some(:undo(at)) { state.is_last_decision(row, at) }
}

const dialog_width = 60

// `row` is the selected sample's, which can't change while a question is open.
pub fn listen(state: App, row: Size, edit exchange: Exchange) {
  // **u asks about the chosen sample's latest standing decision,** whenever it has one and the log
  // could be read.
  claim if ui.is_pressed(:char('u')) returned true {
    if state.has_decision(row) and state.log_error is none {
      exchange.question is some(:undo(at)) and state.is_last_decision(row, at)
    } else {
      exchange.question is none
    }
  } else {
    exchange.question == old exchange.question
      or exchange.question is none | some(:remove | :dismiss)
  }

  if ui.is_pressed(:char('r'), help: "remove") {
    exchange.ask_unless(state.objection(row, :removed_intact), :remove)
  }

  if ui.is_pressed(:char('d'), help: "dismiss fault") {
    exchange.ask_unless(state.objection(row, :fault_dismissed), :dismiss)
  }

  if ui.is_pressed(:char('u'), help: "undo") {
    if state.last_decision(row) is some(at) {
      exchange.ask_unless(state.undo_objection(), :undo(at))
    } else {
      exchange.refuse("There's nothing to undo for {state.board.channels[row].name}.")
    }
  }
}

// No sample can be chosen while there are no results, so u goes to the decision that's in the way.
pub fn listen_while_held_up(state: App, edit exchange: Exchange) {
  claim exchange.question == old exchange.question
    or (exchange.question is none and state.log_error is not none)
    or (exchange.question is some(:undo_misfit(at)) and state.misfit()?.at == at)

  if state.misfit() is some(misfit) and ui.is_pressed(:char('u'), help: "undo") {
    exchange.ask_unless(state.undo_objection(), :undo_misfit(misfit.at))
  }
}

// Begins a save, or goes on with the one that's under way. A short log takes just one call.
pub fn save(edit state: App, edit under_way: SaveUnderWay?, edit exchange: Exchange) {
  // No question outlasts the decisions that it was about.
  claim exchange.question is none

  exchange = Exchange {}
  before = copy state.made
  ending = save_step(edit state, edit under_way) else return

  // The board takes the saved decisions even if the table is then refused.
  exchange.tell(with_dropped(ending, decisions.count_dropped(before, state.made)))
}

// Returns how the save ended, or none if it's still under way.
fn save_step(edit state: App, edit under_way: SaveUnderWay?) -> Notice? {
  under_way = state.save(under_way.take()) catch refusal {
    return Notice { kind: :refusal, text: refusal.reason }
  }

  if under_way is not none { return none }
  saved = "Saved {app.results_file} at {styles.cycles(state.board.counter.completed)}."
  Notice {
    kind: :confirmation,
    text: if state.log_error is none { saved } else { "{saved} The log wasn't read again." },
  }
}

fn with_dropped(take ending: Notice, dropped: Size) -> Notice {
  if dropped == 0 { return ending }
  count = dropped.with_noun("decision was", "decisions were")
  Notice { kind: :alert, text: "{count} dropped. {ending.text}" }
}

// The log is still followed behind a question, so the answer is checked again when it comes.
pub fn ask(edit state: App, row: Size, edit exchange: Exchange, now: Moment) {
  proved require exchange.suits(state, row)

  // **An undo takes back the decision that was asked about,** which is still the sample's latest.
  claim before App.undo(test, at, _) {
    old exchange.question == :undo_misfit(at)
      or (old exchange.question == :undo(at) and test.is_last_decision(row, at))
  }

  claim exchange.suits(state, row)

  question = exchange.question else return
  name = if question is :undo(at) | :undo_misfit(at) {
    state.made[at].sample
  } else {
    state.board.channels[row].name
  }

  ui.dialog("question", name, width: :fixed(dialog_width), gap: 1, () => {
    ui.text(wording(question, state.board.channels[row], state.made))
    answer(edit state, row, question, edit exchange, now) catch refusal {
      exchange.refuse(refusal.reason)
    }

    if ui.is_pressed(:escape, help: "cancel") or ui.is_pressed(:char('n')) {
      exchange.question = none
    }

    ui.key_help()
  })
}

fn wording(question: Question, channel: Channel, made: [Decision]) -> Text {
  age = styles.cycles(channel.sample.age)
  events = if sample_panel.events_note(channel.sample) is some(note) { "{note}\n" } else { "" }
  match question {
    :remove if channel.sample.bad_run > 0 => {
      "{events}Its latest reading was bad. Was it really removed intact, after {age}?"
    }
    :remove => "{events}Was it removed intact, after {age}? It won't count as a failure."
    :dismiss => {
      "Did the fixture cause its bad readings?\n"
        + "If so, its age will be {styles.cycles(channel.sample.seen_to_survive)}, whether it's "
        + "still on test or was unplugged and taken out intact. If it's still on test, repair the "
        + "fixture first, or it will fail again."
    }
    :undo(at) | :undo_misfit(at) => {
      "Undo its {made[at].action.noun} at {styles.timestamp(made[at].after_reading)}?"
    }
  }
}

fn answer(edit state: App, row: Size, question: Question, edit exchange: Exchange, now: Moment) {
  name = state.board.channels[row].name
  match question {
    :remove => if ui.is_pressed(:char('y'), help: "removed intact") {
      state.decide(row, :removed_intact, now)
      exchange.confirm("Recorded the removal of {name}.")
    }
    :dismiss => if ui.is_pressed(:char('y'), help: "still on test") {
      state.decide(row, :fault_dismissed, now)
      exchange.confirm("Dismissed the fault. {name} is back on test.")
    } else if ui.is_pressed(:char('i'), help: "taken out intact") {
      state.decide(row, :unplugged_intact, now)
      exchange.confirm("Dismissed the fault, and recorded the removal of {name}.")
    }
    :undo(at) | :undo_misfit(at) => if ui.is_pressed(:char('y'), help: "undo") {
      state.undo(at, now)
      exchange.confirm("Undid the {state.made[at].action.noun} of {state.made[at].sample}.")
    }
  }
}

fn Exchange.ask_unless(edit self, objection: Text?, question: Question) {
  if objection is some(reason) { @refuse(reason) } else { @question = question }
}

fn Exchange.confirm(edit self, text: Str) { @tell(Notice { kind: :confirmation, text }) }

pub fn Exchange.refuse(edit self, text: Str) { @tell(Notice { kind: :refusal, text }) }

fn Exchange.tell(edit self, take notice: Notice) {
  @clear()
  @notices.push(notice)
}

// Takes away the question and any notice but an alert, which only a key ends.
pub fn Exchange.clear(edit self) {
  @question = none
  @notices.retain(notice => notice.kind is :alert)
}

pub fn Exchange.end_alert(edit self) { @notices.retain(notice => notice.kind is not :alert) }
