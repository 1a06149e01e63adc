// The boxes that open over a page.
import extra/term_ui as ui
import ./app { App }
import ./commissions { Design }
import ./shop { Shop }
import ./widgets

const help = """
  Climb from rough hinges to clock parts. The machines work by themselves, and you give the standing orders.

  • A machine's error is its screw's plus its bearing's, in microns (µm).
    Both wear as it works, and all that it makes has that error.
  • Its new parts are cut on the other machines, so each starts out about
    twice as bad as its parents. Left alone, the shop drifts out of true.
  • A pass of hand finishing takes a fifth off. Four or more can beat the
    parents, but the bench is slow, and all three machines share it.
  • A job goes only to a machine whose last inspection says it can meet
    the tolerance. If that's out of date, you get scrap.
  • After your first clock, page 5 offers commissions for finer ones. You
    pay an outlay, and earn the fee if the clock is ready in time.

  To begin, press Enter, then + twice for 5 hand passes, and a to set all three machines. Keys 1 to 5 change the page, and ? brings this back.
  """

const no_folder =
  "This shop isn't saved. To keep the next one, name a folder when you start the program."

const clock = """
  ╭─────────╮
  │   XII   │
  │ IX └ III│
  │   VI    │
  ╰─┬─────┬─╯
  """

const pendulum = ["│ o   │", "│  o  │", "│   o │", "│  o  │"]

pub fn show(edit state: App) {
  // The only answer that changes the shop is a yes to taking a commission, or to giving one up.
  claim identical(state.shop, old state.shop)
    or (old state.dialog is some(:confirm_take(_) | :confirm_give_up)
      and ui.is_pressed(:char('y')) returned true)

  // No outlay is paid unless the player says yes to that commission.
  claim before Shop.take_commission(_, design) {
    old state.dialog == :confirm_take(design) and ui.is_pressed(:char('y')) returned true
  }

  dialog = state.dialog else return
  match dialog {
    :help => notice(edit state, "The Workshop Runs Itself", 80, () => ui.text(help))
    :confirm_quit => if ask(edit state, quit_question(state)) { ui.quit() }
    :confirm_take(design) => if ask(edit state, take_question(design)) {
      state.shop.take_commission(design)
      state.dialog = none
    }
    :confirm_give_up => if ask(edit state, give_up_question(state.shop)) {
      state.shop.give_up()
      state.dialog = none
    }
    :first_clock(hour) => {
      swing = pendulum[state.shop.hour % pendulum.size]
      notice(edit state, "It ticks!", 50, () => {
        ui.text("{clock}\n{swing}\n╰─────╯", style: widgets.warning, align: :center)
        ui.text(
          "Three wobbly machines have bred a clock, on {widgets.date(hour)}. Can you keep them true?",
          align: :center,
        )
        ui.text("Press Enter and then 5, for commissions to make finer clocks.", align: :center)
      })
    }
  }
}

fn notice(edit state: App, title: Str, width: Size, body: fn()) {
  ui.dialog("notice", title, width: :fixed(width), gap: 1, () => {
    body()
    ui.label("enter carry on", style: widgets.muted, align: :center)
    if ui.is_pressed(:enter) or ui.is_pressed(:escape) or ui.is_pressed(:char(' ')) {
      state.dialog = none
    }

    if ui.is_pressed(:char('q')) { state.request_quit() }
  })
}

// `name` is how the widgets tell one box from another, and `yes` and `no` label those keys.
data Question {
  name: Text,
  title: Text,
  text: Text,
  yes: Text,
  no: Text,
  // Whether q asks to quit from here, as it does on a page.
  hears_q: Bool,
  width: Size = 50,
}

// Returns whether the player has pressed y. Escape and n close the question.
fn ask(edit state: App, question: Question) -> Bool {
  var is_yes = false
  ui.dialog(question.name, question.title, width: :fixed(question.width), gap: 1, () => {
    ui.text(question.text)
    is_yes = ui.is_pressed(:char('y'), help: question.yes)
    if ui.is_pressed(:char('n'), help: question.no) or ui.is_pressed(:escape) {
      state.dialog = none
    }

    if question.hears_q and ui.is_pressed(:char('q')) { state.request_quit() }
    ui.key_help()
  })

  is_yes
}

fn quit_question(state: App) -> Question {
  (title, text, width): (Text, Text, Size) = match state.save_failure {
    some(reason) => ("Quit without saving?", failed_save(state.saved_hour, reason), 76)
    none => ("Close the shop for good?", no_folder, 50)
  }

  Question { name: "quit", title, text, yes: "quit", no: "stay", hears_q: false, width }
}

fn take_question(design: Design) -> Question {
  Question {
    name: "take",
    title: "Take the {design.title}?",
    text: "Its outlay of ${design.outlay.with_commas()} is paid now, and is never returned.",
    yes: "take it",
    no: "go back",
    hears_q: true,
  }
}

fn give_up_question(workshop: Shop) -> Question {
  open = workshop.commissions.open else panic("the shop waits while it asks")
  Question {
    name: "give up",
    title: "Give up the {open.commission.design.title}?",
    text: "There will be no fee, and the outlay isn't returned. Its pieces will count toward ordinary clocks.",
    yes: "give up",
    no: "keep it",
    hears_q: true,
  }
}

fn failed_save(saved_hour: Size?, reason: Str) -> Text {
  history: Text = match saved_hour {
    some(hour) => "This shop was last saved on {widgets.date(hour)}."
    none => "This shop has never been saved."
  }

  """
    {history}
    It can't be saved now: {reason}

    Quitting tries once more. If that fails, your unsaved play is lost.
    """
}
