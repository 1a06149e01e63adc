// These tests run the real main on a simulated machine, where waiting takes no time.
import bytes
import file_details
import extra/tui
import server/scenarios {
  HostProcess, becomes_true, main_host, read_file, read_file_bytes, run_command, start_command,
  wait, write_file,
}
import ./app { Page }
import ./save_rules { save_interval }
import ./testing/saves
import ./widgets

const leaves_full_screen = "\x1b[?1049l"

// An h after this turns the mode on, and an l turns it off.
const paste_mode = "\x1b[?2004"

fn screen(game: HostProcess) -> Text {
  var pane = tui.Pane.new(80, 24, 0)
  _ = pane.push(game.terminal_output().bytes)
  pane.frame(0).text()
}

// Types the keys, and waits for the screen to show the text.
fn press(game: HostProcess, keys: Str, expected: Str) {
  game.type_text(keys)
  expect becomes_true(1s, () => screen(game).contains(expected))
}

// Starts a new shop, pauses it, and gives it an order that it can be recognized by.
fn start_marked(arguments: Str) -> HostProcess {
  game = start_command(arguments, has_terminal: true)
  press(game, "", "enter carry on")
  press(game, "\r \x1b[A+", "750 µm")
  game
}

fn quit(game: HostProcess) {
  game.type_text("q")
  expect game.wait_for_exit(1s) == 0 and game.terminal_output().contains(leaves_full_screen)
}

fn fill_disk() { main_host().edit_disk(disk => disk.free_bytes = 0) }
fn make_room() { main_host().edit_disk(disk => disk.free_bytes = 1_000_000) }

test "q asks before it discards a shop that isn't saved" with scenarios {
  scenarios.run(main, autostart: false, () => {
    game = start_marked("")
    press(game, " ", "day 1 01:00")
    press(game, "q", "isn't saved")
    press(game, "n", "Replace at wear")
    game.type_text("qy")
    expect game.wait_for_exit(1s) == 0 and game.terminal_output().contains(leaves_full_screen)
  })
}

test "with no folder, q on the opening help leaves at once" with scenarios {
  scenarios.run(main, autostart: false, () => {
    game = start_command("", has_terminal: true)
    press(game, "", "enter carry on")
    quit(game)
    expect not game.terminal_output().contains("Close the shop for good?")
  })
}

test "however it's stopped, the shop is saved and the terminal is put back" with scenarios {
  code = each(0, 130, 143)
  scenarios.run(main, autostart: false, () => {
    game = start_marked("shop")
    match code {
      0 => game.type_text("q")
      130 => game.type_text("\x03")
      else => game.signal(:term)
    }

    expect game.wait_for_exit(1s) == code and game.terminal_output().contains(leaves_full_screen)
    expect game.terminal_output().split_text(paste_mode).last()?.starts_with("l") == true

    again = start_command("shop", has_terminal: true)
    press(again, "", "750 µm")
    quit(again)
  })
}

test "a signal that comes during another save loses nothing" with scenarios {
  (keys, delay) = (each("q", "\x03"), each(0..12))
  scenarios.run(main, autostart: false, () => {
    game = start_marked("shop")
    game.type_text(keys)
    wait(1ms * delay)
    game.signal(:term)
    expect game.wait_for_exit(1s) is not none
    expect saved_shop().station(:lathe).orders.tolerance == 750
  })
}

test "the screen is drawn again after each resize" with scenarios {
  scenarios.run(main, autostart: false, () => {
    game = start_marked("shop")
    for (columns, tab) in [(60, "1:Flr"), (80, "1:Floor")] {
      game.resize(columns, 24)
      press(game, "", tab)
    }

    quit(game)
  })
}

test "it plays on from a save that an earlier build wrote" with scenarios {
  scenarios.run(main, autostart: false, () => {
    write_file("shop/workshop.save", saves.clockmaker)
    game = start_command("shop", has_terminal: true)
    press(game, "", "$31,565")
    press(game, "", "Clock no. 4: 12/12 arbors, 9/12 wheels, 12/12 pinions")
    press(game, "4", "#308 screw")
    press(game, "", "day 110")
    quit(game)
  })
}

test "it says so if there's no terminal" with scenarios {
  scenarios.run(main, autostart: false, () => {
    ended = run_command("")
    expect ended.exit_code == 1 and ended.stderr.contains("can't use the terminal")
  })
}

test "a run that's refused doesn't start a shop" with scenarios {
  scenarios.run(main, autostart: false, () => {
    piped = start_command("shop", has_piped_output: true, has_terminal: true)
    expect piped.wait_for_exit(1s) == 1 and screen(piped).contains("can't use the terminal")
    expect read_file_bytes("shop/workshop.save") is none

    game = start_command("shop", has_terminal: true)
    wait(2s)
    expect screen(game).contains("enter carry on") and hour_shown(game) == 0
    quit(game)
  })
}

// Each file in the shop's folder, with its size and when it was last written.
fn files_in_shop() -> List<Text> {
  main_host()
    .run_function(() => io.list("shop") catch e { panic("{e}") })
    .map(entry => "{entry.name} {entry.stat.size} {entry.stat.modified}")
}

test "however a run lacks a terminal, it writes nothing in a shop's folder" with scenarios {
  (lack, has_save) = (each("terminal", "input", "output"), each(false, true))
  scenarios.run(main, autostart: false, () => {
    write_file(if has_save { "shop/workshop.save" } else { "shop/backup" }, saves.clockmaker)
    files_before = files_in_shop()
    wait(1s)
    refused = match lack {
      "terminal" => start_command("shop")
      "input" => start_command("shop", piped_input: "\r".bytes, has_terminal: true)
      else => start_command("shop", has_piped_output: true, has_terminal: true)
    }

    expect refused.wait_for_exit(1s) == 1
    expect (refused.stderr() + refused.terminal_output()).contains("can't use the terminal")
    expect files_in_shop() == files_before
    expect not has_save
      or (read_file_bytes("shop/workshop.save") is some(kept) and kept[..] == saves.clockmaker)
  })
}

test "it refuses a second folder" with scenarios {
  scenarios.run(main, autostart: false, () => { expect run_command("shop other").exit_code == 2 })
}

test "two runs can't have the same shop" with scenarios {
  scenarios.run(main, autostart: false, () => {
    first = start_marked("shop")
    second = start_command("shop", has_terminal: true)
    expect second.wait_for_exit(1s) == 1 and screen(second).contains("open in another window")
    quit(first)
  })
}

test "a shop follows its folder to a new name, and spares the shop that takes the old one"
    with scenarios {
  is_killed = each(false, true)
  scenarios.run(main, autostart: false, () => {
    first = start_marked("shop")
    main_host().run_function(() => io.rename("shop", "moved") catch e { panic("{e}") })
    write_file("shop/workshop.save", saves.clockmaker)

    // One way tries the autosave, and the other the save on leaving.
    if is_killed {
      wait(save_interval + 1s)
      first.signal(:kill)
      _ = first.wait_for_exit(1s)
    } else {
      quit(first)
    }

    expect read_file_bytes("shop/workshop.save") is some(kept) and kept[..] == saves.clockmaker
    again = start_command("moved", has_terminal: true)
    press(again, "", "750 µm")
    quit(again)
  })
}

fn make_link(at: Path, target: Path) {
  main_host().run_function(() => file_details.make_symlink(target, at) catch e { panic("{e}") })
}

test "a link to a shop's folder opens that shop" with scenarios {
  scenarios.run(main, autostart: false, () => {
    write_file("shop/workshop.save", saves.with_commissions)
    make_link("link", "shop")
    game = start_command("link", has_terminal: true)
    press(game, " ", "$28,235")
    quit(game)
  })
}

test "a save that's a link is refused, and left as it was" with scenarios {
  scenarios.run(main, autostart: false, () => {
    write_file("shop/workshop.save", saves.with_commissions)
    write_file("other/notes", "")
    make_link("other/workshop.save", "../shop/workshop.save")
    game = start_command("other", has_terminal: true)
    expect game.wait_for_exit(1s) == 1 and screen(game).contains("can't open the shop")
    target = main_host()
      .run_function(() => file_details.link_target("other/workshop.save") catch e { panic("{e}") })
    expect target == "../shop/workshop.save".bytes
    expect read_file_bytes("shop/workshop.save") is some(kept)
      and kept[..] == saves.with_commissions
  })
}

test "a damaged shop is reported, and left alone" with scenarios {
  scenarios.run(main, autostart: false, () => {
    write_file("shop/workshop.save", "not a shop")
    game = start_command("shop", has_terminal: true)
    expect game.wait_for_exit(1s) == 1 and screen(game).contains("damaged")
    expect read_file("shop/workshop.save") == "not a shop"
  })
}

test "a full disk is reported during the game, and at its end" with scenarios {
  scenarios.run(main, autostart: false, () => {
    game = start_marked("shop")
    fill_disk()
    wait(save_interval)
    press(game, "", "Not saved:")
    game.type_text("qy")
    expect game.wait_for_exit(1s) == 1 and screen(game).contains("can't save the shop")
  })
}

test "a shop is saved every 30 seconds" with scenarios {
  scenarios.run(main, autostart: false, () => {
    game = start_marked("shop")
    game.type_text(" ")
    wait(28s)
    expect read_file_bytes("shop/workshop.save") is none
    wait(3s)
    first = read_file_bytes("shop/workshop.save") else panic("it wasn't saved")
    wait(30s)
    expect read_file_bytes("shop/workshop.save") is some(second) and second != first
    quit(game)
  })
}

test "Ctrl-Z saves the shop, so a kill after that loses nothing" with scenarios {
  scenarios.run(main, autostart: false, () => {
    write_file("shop/workshop.save", saves.with_commissions)
    game = start_command("shop", has_terminal: true)
    press(game, " \x1b[A+", "750 µm")
    game.type_text("\x1a")
    wait(1s)
    game.signal(:kill)
    _ = game.wait_for_exit(1s)

    again = start_command("shop", has_terminal: true)
    press(again, "", "750 µm")
    quit(again)
  })
}

test "the game goes on after a failed autosave, and the next one mends it" with scenarios {
  scenarios.run(main, autostart: false, () => {
    game = start_marked("shop")
    fill_disk()
    wait(30s)
    press(game, " ", "day 1 01:00")
    press(game, " ", "Not saved:")
    make_room()
    wait(30s)
    expect not screen(game).contains("Not saved:")
    expect read_file_bytes("shop/workshop.save") is not none
    quit(game)
  })
}

test "an autosave survives a kill, and whatever fails in a later save" with scenarios {
  // Ctrl-C tries one save. If the save for q fails, y tries a second.
  (keys, code_if_saved) = each(("qy", 0), ("\x03", 130))
  scenarios.run(main, autostart: false, () => {
    first = start_marked("shop")
    wait(save_interval + 1s)
    first.signal(:kill)
    _ = first.wait_for_exit(1s)

    second = start_command("shop", has_terminal: true)
    press(second, " \x1b[A+", "1000 µm")
    code = simulate(() => {
      second.type_text(keys)
      second.wait_for_exit(20m)
    })

    third = start_command("shop", has_terminal: true)
    press(third, "", "Cut within")
    expect screen(third).contains("1000 µm")
      or (code != code_if_saved and screen(third).contains("750 µm"))
    quit(third)
  })
}

fn write_save(workshop: Shop) {
  write_file("shop/workshop.save", saves.with_checksum(bytes.encode(workshop)))
}

// Opens a shop that was saved at day 11 00:00.
fn start_at_day_11() -> HostProcess {
  var workshop = Shop(1)
  for _ in 0..240 { workshop.run_hour() }
  write_save(workshop)
  game = start_command("shop", has_terminal: true)
  press(game, "", "day 11 0")
  game
}

fn saved_shop() -> Shop {
  saves.shop_in(read_file_bytes("shop/workshop.save") else panic("it wasn't saved"))
}

// Returns the shop's hour, by the date in the header.
fn hour_shown(game: HostProcess) -> Int {
  shown = screen(game)
  (_, some(date)) = shown.lines()[0].cut_text("day ") else panic("there's no date in {shown}")
  [day, time, ..] = date.words().list() else panic("there's no time in {date}")
  24 * ((day.to_int() else panic("it isn't a day")) - 1)
    + (time.trim_suffix(":00").to_int() else panic("it isn't a time"))
}

const question = "Quit without saving?"

test "q asks before it loses the play in a folder that was removed" with scenarios {
  scenarios.run(main, autostart: false, () => {
    game = start_at_day_11()
    main_host().run_function(() => io.remove_tree("shop") catch e { panic("{e}") })
    wait(save_interval)
    press(game, "", "Not saved:")
    press(game, "q", question)
    expect screen(game).count("no such file or folder") == 2
    expect screen(game).contains("last saved on day 11 00:00")

    asked_at = hour_shown(game)
    wait(save_interval + 5s)
    expect hour_shown(game) == asked_at
    game.type_text("n")
    wait(1s)
    expect hour_shown(game) == asked_at + 2
    expect screen(game).contains("Not saved:") and not screen(game).contains(question)

    game.type_text("qy")
    expect game.wait_for_exit(1s) == 1 and game.terminal_output().contains(leaves_full_screen)
    expect screen(game).contains("can't save the shop") and screen(game).contains("no such file")
  })
}

test "q asks if its own save is the first to fail, and leaves once there's room" with scenarios {
  scenarios.run(main, autostart: false, () => {
    game = start_at_day_11()
    wait(save_interval + 1s)
    fill_disk()
    expect not screen(game).contains("Not saved:")
    press(game, "q", question)
    expect saved_shop().hour > 240
    expect screen(game).contains("last saved on {widgets.date(saved_shop().hour)}")

    game.type_text("\x1b")
    wait(1s)
    expect screen(game).contains("Not saved:") and not screen(game).contains(question)
    make_room()
    press(game, " ", "paused")
    left_at = hour_shown(game)
    quit(game)

    again = start_command("shop", has_terminal: true)
    press(again, " ", "paused")
    expect hour_shown(again) == left_at
    quit(again)
  })
}

test "q on the opening help says that the shop has never been saved, and y tries again"
    with scenarios {
  scenarios.run(main, autostart: false, () => {
    game = start_command("shop", has_terminal: true)
    press(game, "", "enter carry on")
    fill_disk()
    press(game, "q", question)
    expect screen(game).contains("has never been saved")
    make_room()
    game.type_text("y")
    expect game.wait_for_exit(1s) == 0 and saved_shop().hour == 0
  })
}

test "an autosave that works closes the question, and the game carries on" with scenarios {
  scenarios.run(main, autostart: false, () => {
    game = start_at_day_11()
    fill_disk()
    press(game, "q", question)
    asked_at = hour_shown(game)
    make_room()
    expect becomes_true(30s, () => not screen(game).contains(question))
    expect not screen(game).contains("Not saved:") and saved_shop().hour == asked_at
    wait(1s)
    expect hour_shown(game) > asked_at
    quit(game)
  })
}

test "Ctrl-C, a signal and a closed terminal never ask" with scenarios {
  (code, is_asking) = (each(1, 143, 129), each(false, true))
  scenarios.run(main, autostart: false, () => {
    game = start_marked("shop")
    fill_disk()
    wait(save_interval)
    press(game, "", "Not saved:")
    if is_asking { press(game, "q", question) }
    match code {
      1 => game.type_text("\x03")
      143 => game.signal(:term)
      else => game.signal(:hup)
    }

    expect game.wait_for_exit(1s) == code and screen(game).contains("can't save the shop")
    expect game.terminal_output().contains(question) == is_asking
  })
}

type Step = open(Page) | help | enter | pause | fill_disk | make_room | watch(Seconds) | try_to_quit
type Seconds = Int where 0 <= it <= 35
type Steps = List<Step> where it.size <= 12

test "wherever q is pressed, it leaves with all the play saved, or it asks" (
  is_new: Bool,
  steps: Steps,
) with scenarios {
  set_time_limit(120s)
  scenarios.run(main, autostart: false, () => {
    game = if is_new { start_command("shop", has_terminal: true) } else { start_at_day_11() }
    press(game, "", "q quit")
    var is_full = false
    for step in steps + [Step.fill_disk, :try_to_quit, :make_room, :try_to_quit] {
      match step {
        :open(page) => game.type_text("{page.key}")
        :help => game.type_text("?")
        :enter => game.type_text("\r")
        :pause => game.type_text(" ")
        :watch(seconds) => wait(1s * seconds)
        :fill_disk | :make_room => {
          is_full = step is :fill_disk
          if is_full { fill_disk() } else { make_room() }
        }
        :try_to_quit if is_full => {
          press(game, "q", question)
          expect screen(game).contains(
            if read_file_bytes("shop/workshop.save") is none {
              "has never been saved"
            } else {
              "last saved on {widgets.date(saved_shop().hour)}"
            }
          )

          press(game, "n", "Not saved:")
        }
        :try_to_quit => {
          left_at = hour_shown(game)
          quit(game)
          expect saved_shop().hour == left_at
          return
        }
      }

      wait(10ms)
    }
  })
}

test "asking to quit and then staying changes nothing, whatever is typed at the question"
    with scenarios {
  (page, answer) = (each(Page.all), each("n", "\x1b"))
  scenarios.run(main, autostart: false, () => {
    write_file("shop/workshop.save", saves.clockmaker)
    game = start_command("shop", has_terminal: true)
    press(game, " {page.key}", "paused")
    wait(save_interval)
    (shop_before, screen_before) = (bytes.encode(saved_shop()), screen(game))

    fill_disk()
    press(game, "q", question)
    game.type_text("+ar-=i\r\x1b[A\x1b[Cs f?qx2")
    wait(save_interval)
    expect screen(game).contains(question)
    game.type_text(answer)
    wait(1s)
    expect not screen(game).contains(question)

    make_room()
    wait(save_interval)
    expect screen(game) == screen_before and bytes.encode(saved_shop()) == shop_before
    quit(game)
  })
}

test "q leaves after one good save, and needs no second" with scenarios {
  scenarios.run(main, autostart: false, () => {
    game = start_marked("shop")

    // There's room for one file with its checksum, but not for a new one beside it.
    main_host().edit_disk(disk => disk.free_bytes = 2 * bytes.encode(Shop(1)).size)
    quit(game)
    expect saved_shop().station(:lathe).orders.tolerance == 750
  })
}

test "a long reason doesn't push the last save or the keys out of the question" with scenarios {
  scenarios.run(main, autostart: false, () => {
    game = start_marked("my-shop/".repeat(40))
    fill_disk()
    press(game, "q", question)
    for text in ["has never been saved", "the disk is full", "y quit", "n stay"] {
      expect screen(game).contains(text)
    }
  })
}

// Opens the saved shop, types these keys, and quits at this hour.
fn play_until(keys: Str, hour: Int) {
  game = start_command("shop", has_terminal: true)
  press(game, "", "q quit")
  game.type_text(keys)
  while hour_shown(game) < hour { wait(200ms * (hour - hour_shown(game))) }
  quit(game)
}

test "a commission is delivered just the same if the game is closed along the way" with scenarios {
  scenarios.run(main, autostart: false, () => {
    write_save(shop.on_day_131())
    play_until("5\ry", 24 * 134)
    expect saved_shop().hour == 24 * 134
    play_until("", 24 * 139 + 4)

    var never_closed = shop.on_day_131()
    never_closed.take_commission(:mantel)
    while never_closed.hour < 24 * 139 + 4 { never_closed.run_hour() }
    expect bytes.encode(saved_shop()) == bytes.encode(never_closed)

    game = start_command("shop", has_terminal: true)
    press(game, " 5", "17 µm")
    expect screen(game).contains("$40,015")
    press(game, "{"\x1b[B".repeat(4)}\r\r", "#310 arbor")
    press(game, "", "In the mantel clock of day 140 04:00")
    quit(game)
  })
}

test "q at the question of giving up saves the shop with its commission" with scenarios {
  scenarios.run(main, autostart: false, () => {
    write_save(shop.on_day_131())
    game = start_command("shop", has_terminal: true)
    press(game, " 5\ryx", "Give up the mantel clock?")
    quit(game)
    expect saved_shop().commissions.open is not none
  })
}

test "q at the question of taking saves and leaves, and a y that follows it pays nothing"
    with scenarios {
  is_full = each(false, true)
  scenarios.run(main, autostart: false, () => {
    write_save(shop.on_day_131(seed: 2))
    game = start_command("shop", has_terminal: true)
    press(game, "5\x1b[B\x1b[B\r", "Take the regulator?")
    if is_full {
      fill_disk()
      press(game, "q", question)
      make_room()
    }

    game.type_text("qy")
    expect game.wait_for_exit(1s) == 0
    expect saved_shop().books.money == 26_687 and saved_shop().commissions.open is none
  })
}
