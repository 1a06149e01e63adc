// The machines, their orders and their replacements. The rest is in floor/bulletin.tests.
import ../orders { Orders }
import ../testing/player { Player, down, right, squeezed, up }
import ../testing/saves

test "an order is set for one machine, and then for all" {
  var player = Player()
  _ = player.press("{right}+++-")
  expect player.state.shop.bench().passes == [3, 5, 3]
  expect player.press("a{up}-").contains("400 µm")
  expect player.state.shop.bench().passes == [5, 5, 5]
}

test "a rebuild and an inspection can be asked for" {
  var player = Player()
  _ = player.watch(2s)
  expect player.press("r").contains("waits for grinder")
  expect player.press("i").contains("due")
}

test "the floor's keys act on the selected machine and dial, and on no other" {
  (tool, dial) = (each(Tool.all), each(Dial.all))
  var player = Player(), raised = Orders {}
  raised.turn(dial, :up)

  // The cursor starts on the last dial.
  _ = player.press("{right.repeat(Int(tool))}{down.repeat(Int(dial) + 1)}+=-ir")
  for other in Tool.all {
    station = player.state.shop.station(other)
    expect station.orders == if other == tool { raised } else { Orders {} }
    expect station.is_inspection_requested == (other == tool)
  }

  expect player.state.shop.spares.wanted() == Slot.all.map(slot => Place { tool, slot })
}

test "the floor shows what the last inspection found, and not the wear since" {
  var player = Player(saves.shop_in(saves.young))
  screen = squeezed(player.press(""))

  // The drill's real error is 314.
  expect screen.contains("│ Not inspected ││ Read 285 µm due ││ Read 302 µm 14h ago │")
  expect screen.contains("│ screw ? ││ screw 128 +14 wear ││ screw 160 +0 wear │")
  expect screen.contains("│ bearing ? ││ bearing 128 +15 wear ││ bearing 140 +2 wear │")
}

test "the floor shows each machine's own work and orders, and the newest news first" {
  var player = Player(saves.shop_in(saves.young))
  screen = squeezed(player.press(""))
  for text in [
    "│ fitting bearing ██████ ││ inspection ██░░░░ ││ no job it can take │",
    "│ Inspect every 48 h ││ Inspect every 36 h ││ Inspect every 48 h │",
    "│ Replace at wear 12 µm ││ Replace at wear 20 µm ││ Replace at wear 20 µm │",
    "│ Cut within 500 µm ││ Cut within 750 µm ││ Cut within 500 µm │",
    "│ Hand passes 4 ││ Hand passes 3 ││ Hand passes 3 │",
    "Fitted lathe bearing #11: 302 → 122 µm, generation 3. day 12 08:00 Scrap",
    "Scrap ×3, last: lathe's cart axle at 263 µm, over 260.",
  ] {
    expect screen.contains(text)
  }
}

test "under 23 rows, the floor leaves out the pictures and has more news" {
  var player = Player(saves.shop_in(saves.with_commissions))
  player.session.resize((80, 23))
  tall = player.press(" ")
  expect tall.contains("▄▀▀▀▀▀▄") and tall.count("\n day ") == 1

  player.session.resize((80, 22))
  short = player.press("")
  news = short.lines().filter(line => line.starts_with(" day "))
  expect not short.contains("▄▀▀▀▀▀▄") and news.size == 4
  expect news[2] == " day 163 13:00  Clunk! The drill's bearing took a knock."
}

// Replacements

test "the floor shows how far along each replacement is" {
  var player = Player(saves.shop_in(saves.clockmaker))
  screen = squeezed(player.press(""))
  expect screen.contains("│ grinder screw ████░░ ││ clock wheel")
  expect screen.contains("│ └ bench 0/6: 13 µm ││ ││ └ being cut │ │ bearing")
  expect screen.contains("│ ││ └ waits for lathe ││ └ ready: 4 µm │ │ Inspect")
}

test "the floor says when no machine can meet a Cut within" {
  var player = Player()
  _ = player.press("++a{up}---r")
  screen = player.watch(2s)
  expect screen.count("nothing can cut it") == 2
  expect screen.contains("Foreman: Nothing can cut the lathe's parts.")
}

// The machines that the Floor says the replacements wait for, after these keys are typed.
fn Player.waits_for(edit self, keys: Str = "") -> List<Tool> {
  @press(keys)
    .split_text("waits for ")
    .list()[1..]
    .map(rest => Tool.from_name(rest.cut(' ').0) else panic("it names no machine"))
}

test "the floor names a machine that has its twelve, if its reading meets the Cut within" {
  (cut_within, lathe_reading, maker) =
    each((500, 10, Tool.lathe), (15, 15, Tool.lathe), (15, 16, Tool.drill))
  var player = Player(shop.with_screw_waiting(12, lathe_reading, cut_within))
  expect player.waits_for() == [maker]
}

test "the floor doesn't name one whose new part is yet to be inspected" {
  var player = Player(shop.with_screw_waiting(cut_within: 15, hours_left: (0, 10)))
  shop.fit_new_screw(edit player.state.shop, :lathe, 4)
  for _ in 0..5 {
    expect player.waits_for() == [Tool.drill]
    player.state.run_hour()
  }

  expect player.press("").contains("Read 9 µm") and player.waits_for().is_empty()
  expect squeezed(player.press("")).contains("│ grinder screw █░░░░░ ││ 11 µm wheel")
}

test "the parts that r orders wait for the truer of two machines that have their twelve" {
  (drill_reading, maker) = each((9, Tool.drill), (10, Tool.lathe))
  var player = Player(shop.with_regulator([12, 12, 7], [10, drill_reading, 8]))
  expect player.waits_for("{right}{right}r") == [maker, maker]
}

test "they wait for the only one that has its twelve, though the lathe reads as well or better" {
  var player = Player(shop.with_regulator([11, 12, 7], [each(9, 10), 10, 8]))
  expect player.waits_for("{right}{right}r") == [Tool.drill, :drill]
}

test "giving up sends a waiting replacement to the truer machine at once" {
  var player = Player(shop.with_screw_waiting())
  expect player.waits_for(" ") == [Tool.lathe]
  expect player.waits_for("xy") == [Tool.drill]
}

test "giving up leaves a replacement on the machine that has started it" {
  var player = Player(shop.with_screw_waiting())
  for _ in 0..6 { player.state.run_hour() }
  expect player.press("xy").contains("being cut") and player.state.shop.commissions.open is none
  for _ in 0..4 { player.state.run_hour() }
  expect player.state.shop.ledger.parts.last()?.kind == :machine_part(:screw)
  expect player.press("4").contains("Cut on the lathe, day 1 10:00")
}
