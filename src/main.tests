// These tests run the real main on a simulated machine, where waiting takes no time.
import extra/tui
import server/scenarios {
  HostProcess, becomes_true, main_host, read_file, read_file_bytes, run_command, start_command,
  wait, write_file,
}

const leaves_full_screen = "\x1b[?1049l"

fn screen(game: HostProcess) -> Text {
  var pane = tui.Pane.new(80, 24, 0)
  _ = pane.push(game.terminal_output().bytes)
  pane.frame(0).text()
}

// Types the keys, and waits for the screen to show the text.
fn press(game: HostProcess, keys: Str, expected: Str) {
  game.type_text(keys)
  expect becomes_true(1s, () => screen(game).contains(expected))
}

// Starts a new shop, pauses it, and gives it an order that it can be recognized by.
fn start_marked(arguments: Str) -> HostProcess {
  game = start_command(arguments, has_terminal: true)
  press(game, "", "enter carry on")
  press(game, "\r \x1b[A+", "750 µm")
  game
}

fn quit(game: HostProcess) {
  game.type_text("q")
  expect game.wait_for_exit(1s) == 0 and game.terminal_output().contains(leaves_full_screen)
}

test "q asks before it discards a shop that isn't saved" with scenarios {
  scenarios.run(main, autostart: false, () => {
    game = start_marked("")
    press(game, " ", "day 1 01:00")
    press(game, "q", "isn't saved")
    press(game, "n", "Replace at wear")
    game.type_text("qy")
    expect game.wait_for_exit(1s) == 0 and game.terminal_output().contains(leaves_full_screen)
  })
}

test "however it's stopped, the shop is saved and the terminal is put back" with scenarios {
  code = each(0, 130, 143)
  scenarios.run(main, autostart: false, () => {
    game = start_marked("shop")
    match code {
      0 => game.type_text("q")
      130 => game.type_text("\x03")
      else => game.signal(:term)
    }

    expect game.wait_for_exit(1s) == code and game.terminal_output().contains(leaves_full_screen)

    again = start_command("shop", has_terminal: true)
    press(again, "", "750 µm")
    quit(again)
  })
}

const clockmaker_save: [u8] = embed "old_saves/clockmaker.save"

test "it plays on from a save that an earlier build wrote" with scenarios {
  scenarios.run(main, autostart: false, () => {
    write_file("shop/workshop.save", clockmaker_save)
    game = start_command("shop", has_terminal: true)
    press(game, "", "$31,565")
    press(game, "", "Clock no. 4: 12/12 arbors, 9/12 wheels, 12/12 pinions")
    press(game, "4", "#308 screw")
    press(game, "", "day 110")
    quit(game)
  })
}

test "it says so if there's no terminal" with scenarios {
  scenarios.run(main, autostart: false, () => {
    ended = run_command("")
    expect ended.exit_code == 1 and ended.stderr.contains("can't use the terminal")
  })
}

test "it refuses a second folder" with scenarios {
  scenarios.run(main, autostart: false, () => { expect run_command("shop other").exit_code == 2 })
}

test "two runs can't have the same shop" with scenarios {
  scenarios.run(main, autostart: false, () => {
    first = start_marked("shop")
    second = start_command("shop", has_terminal: true)
    expect second.wait_for_exit(1s) == 1 and screen(second).contains("open in another window")
    quit(first)
  })
}

test "a shop follows its folder to a new name, and spares the shop that takes the old one"
    with scenarios {
  is_killed = each(false, true)
  scenarios.run(main, autostart: false, () => {
    first = start_marked("shop")
    main_host().run_function(() => io.rename("shop", "moved") catch e { panic("{e}") })
    write_file("shop/workshop.save", clockmaker_save)

    // One way tries the autosave, and the other the save on leaving.
    if is_killed {
      wait(save_interval + 1s)
      first.signal(:kill)
      _ = first.wait_for_exit(1s)
    } else {
      quit(first)
    }

    expect read_file_bytes("shop/workshop.save") is some(kept) and kept[..] == clockmaker_save
    again = start_command("moved", has_terminal: true)
    press(again, "", "750 µm")
    quit(again)
  })
}

test "a damaged shop is reported, and left alone" with scenarios {
  scenarios.run(main, autostart: false, () => {
    write_file("shop/workshop.save", "not a shop")
    game = start_command("shop", has_terminal: true)
    expect game.wait_for_exit(1s) == 1 and screen(game).contains("damaged")
    expect read_file("shop/workshop.save") == "not a shop"
  })
}

test "a full disk is reported during the game, and at its end" with scenarios {
  scenarios.run(main, autostart: false, () => {
    game = start_marked("shop")
    main_host().edit_disk(disk => disk.free_bytes = 0)
    wait(save_interval)
    press(game, "", "Not saved:")
    game.type_text("q")
    expect game.wait_for_exit(1s) == 1 and screen(game).contains("can't save the shop")
  })
}

test "a shop is saved every 30 seconds" with scenarios {
  scenarios.run(main, autostart: false, () => {
    game = start_marked("shop")
    game.type_text(" ")
    wait(28s)
    expect read_file_bytes("shop/workshop.save") is none
    wait(3s)
    first = read_file_bytes("shop/workshop.save") else panic("it wasn't saved")
    wait(30s)
    expect read_file_bytes("shop/workshop.save") is some(second) and second != first
    quit(game)
  })
}

test "the game goes on after a failed autosave, and the next one mends it" with scenarios {
  scenarios.run(main, autostart: false, () => {
    game = start_marked("shop")
    main_host().edit_disk(disk => disk.free_bytes = 0)
    wait(30s)
    press(game, " ", "day 1 01:00")
    press(game, " ", "Not saved:")
    main_host().edit_disk(disk => disk.free_bytes = 1_000_000)
    wait(30s)
    expect not screen(game).contains("Not saved:")
    expect read_file_bytes("shop/workshop.save") is not none
    quit(game)
  })
}

test "an autosave survives a kill, and whatever fails in a later save" with scenarios {
  scenarios.run(main, autostart: false, () => {
    first = start_marked("shop")
    wait(save_interval + 1s)
    first.signal(:kill)
    _ = first.wait_for_exit(1s)

    second = start_command("shop", has_terminal: true)
    press(second, " \x1b[A+", "1000 µm")
    code = simulate(() => {
      second.type_text("q")
      second.wait_for_exit(20m)
    })

    third = start_command("shop", has_terminal: true)
    press(third, "", "Cut within")
    expect screen(third).contains("1000 µm") or (code != 0 and screen(third).contains("750 µm"))
    quit(third)
  })
}
