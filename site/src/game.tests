import test_tabs { css, role, wait }
import ./dragons/sheds { careless_shed, clean_shed }
import ./helpers/landmarks { bridge, brow, cheek, crown, pip_cuts }
import ./helpers/opening { desk, open_finished, open_game, open_with, save_key, saved_cuts }
import ./helpers/player { choose_dragon, click_along, pick_seam, point_at_seam }
import ./helpers/reading { figures, headline }
import ./rules/cuts { numbers_in, with_cut }

with test_tabs

test "moves are undone and redone one at a time, and so is starting over" {
  tab = open_game()
  expect tab.is_disabled("Undo") and tab.is_disabled("Redo") and tab.is_disabled("Start over")
  click_along(tab, [bridge, crown, brow])
  tab.click("Undo")
  expect saved_cuts(tab) == pip_cuts([bridge, crown])
  tab.click("Redo")
  tab.click("Start over")
  expect saved_cuts(tab).is_empty() and tab.is_disabled("Redo")
  tab.click("Undo")
  expect saved_cuts(tab) == pip_cuts([bridge, crown, brow])
}

test "a flag isn't a move, and it comes down at the next change" {
  tab = open_game()
  click_along(tab, [bridge, crown, brow, bridge])
  expect tab.is_visible("Cut anyway") and saved_cuts(tab) == pip_cuts([bridge, crown, brow])
  tab.click("Undo")
  expect not tab.is_visible("Cut anyway") and saved_cuts(tab) == pip_cuts([bridge, crown])
}

test "Cut anyway cuts the flagged seam, wherever the pointer has gone since" {
  tab = open_game()
  click_along(tab, [bridge, crown, brow, bridge])
  point_at_seam(tab, brow, cheek)
  expect headline(tab) == "This cut would drop 1 face"
  tab.click("Cut anyway")
  expect saved_cuts(tab) == pip_cuts([bridge, crown, brow, bridge])
  expect not tab.is_visible("Cut anyway")
}

test "a wriggle takes a flag down, and leaves its seam whole" {
  tab = open_game()
  click_along(tab, [bridge, crown, brow, bridge])
  tab.click("Wriggle out")
  expect figures(tab)[..3] == ["46 of 46", "0", "1"] and not tab.is_visible("Cut anyway")
  for number in pip_cuts([brow, bridge]) { expect not saved_cuts(tab).has(number) }
}

test "cuts outlast a reload" {
  tab = open_game()
  click_along(tab, [bridge, crown, brow])
  tab.reload()
  expect headline(tab) == "The skin is still curved"
}

test "two tabs share the cuts, and one can't undo or cut by what it saw before the other's move" {
  (first, second) = (open_game(), open_game())
  click_along(first, [bridge, crown, brow, bridge])
  click_along(second, [brow, cheek])
  expect first.is_disabled("Undo") and not first.is_visible("Cut anyway")
  expect saved_cuts(first) == pip_cuts([bridge, crown, brow, cheek])
}

test "a damaged save gives a fresh dragon" {
  tab = open_game()
  tab.store(:local, save_key, each(`{"cuts":{"pip":[-1,5000]}}`, "nonsense"))
  tab.reload()
  expect headline(tab) == "Pip wants to keep this skin as a rug"
}

// What a browser might have kept, with Juniper's guide beside whatever Pip has.
fn saved_text(chosen: Str, pips: Str) -> Text {
  junipers = Dragon.juniper.guide().map(cut => "{cut}").join(",")
  `{"chosen":"` + chosen + `","cuts":{"pip":[` + pips + `],"juniper":[` + junipers + `]}}`
}

test "a saved dragon or seam that doesn't exist is passed over, and the rest is kept" {
  tab = open_game(screen: desk, saved: saved_text("smaug", "-1,3,3,9999"))
  expect figures(tab)[..2] == ["0 of 46", "23"]
  expect tab.texts(css("[role=tab] small")) == ["46 faces", "shed", "104 faces"]
  pick_seam(tab, 3)
  expect tab.texts(css(".forecast")) == ["Mend"]
}

test "a saved cut that isn't a number costs every dragon its cuts, and the choice of dragon" {
  tab = open_game(screen: desk, saved: saved_text("juniper", `1,"a"`))
  expect figures(tab)[..2] == ["0 of 46", "24"]
  expect tab.texts(css("[role=tab] small")) == ["46 faces", "74 faces", "104 faces"]
  choose_dragon(tab, :juniper)
  expect figures(tab)[..2] == ["0 of 74", "38"]
}

test "the game goes on when nothing can be saved" {
  tab = open_game()
  tab.set_storage_full(true)
  click_along(tab, [bridge, crown, brow])
  expect headline(tab) == "The skin is still curved"
}

test "each dragon keeps its own cuts, and a flag or an undo never crosses to another" {
  tab = open_game()
  click_along(tab, [bridge, crown, brow, bridge])
  choose_dragon(tab, :thistle)
  expect headline(tab) == "Thistle wants to keep this skin as a rug" and tab.is_disabled("Undo")
  expect figures(tab) == ["0 of 104", "53", "1", "0"]
  tab.reload()
  expect figures(tab)[0] == "0 of 104"
  choose_dragon(tab, :pip)
  expect figures(tab) == ["1 of 46", "22", "1", "0"]
}

test "a dragon is ticked for as long as its shed is clean" {
  tab = open_finished(:juniper)
  expect tab.texts(css("[role=tab] small")) == ["46 faces", "shed", "104 faces"]
  tab.click("Start over")
  tab.click("Start over anyway")
  expect tab.texts(css("[role=tab] small")) == ["46 faces", "74 faces", "104 faces"]
}

test "Start over can still be undone after a look at another dragon, in this tab or another" {
  set_time_limit(120s)
  (tab, other) = (open_finished(:pip), open_game())
  tab.click("Start over")
  tab.click("Start over anyway")
  looker = each(tab, other)
  choose_dragon(looker, :thistle)
  choose_dragon(looker, :pip)
  expect not tab.is_disabled("Undo")
  tab.click("Undo")
  expect headline(tab) == "Shed in one piece!"
}

test "each tab can undo its own moves on a dragon, for as long as that dragon is as it left it" {
  set_time_limit(120s)
  tabs = [open_game(is_still: true), open_game(is_still: true)]
  dragons = [Dragon.pip, Dragon.juniper]
  var rng = random.new(each(0..3)), shown = [0, 0], made = [Cuts(), Cuts()]

  // For each tab and dragon, the cuts that its moves have led through, with the latest last.
  var paths = List.filled(2, List.filled(2, List.filled(1, Cuts())))
  for _ in 0..40 {
    who = rng.below(2)
    (tab, which) = (tabs[who], copy shown[who])
    edit path = paths[who][which]
    is_as_left = path.last() == made[which]
    expect tab.is_disabled("Undo") == not (is_as_left and path.size > 1)

    match rng.below(4) {
      0 => {
        shown[who] = 1 - which
        choose_dragon(tab, dragons[shown[who]])
      }
      1 => {
        tab.press("ctrl+z")
        if is_as_left and path.size > 1 {
          _ = path.pop()
          made[which] = path[path.size - 1]
        }
      }
      else => {
        // One tab snips the first seam, and the other the last.
        seam = if who == 0 { 0 } else { dragons[which].body().mesh.seams.size - 1 }
        for key in ["escape", if who == 0 { "n" } else { "p" }, "x"] { tab.press(key) }
        if not is_as_left { path = [made[which]] }
        if made[which].has(seam) {
          _ = made[which].swap_remove(seam)
        } else {
          made[which].add(seam)
        }

        path.push(made[which])
      }
    }

    expect dragons.map(whose => saved_cuts(tab, dragon: whose)) == made
  }
}

test "undoing the mend that holds a face on is flagged like any other cut" {
  tab = open_with(pip_cuts([bridge, crown, brow, bridge]))
  click_along(tab, [crown, brow])
  tab.click("Undo")
  expect saved_cuts(tab) == pip_cuts([crown, bridge, brow])
  expect headline(tab) == "Undo would drop 1 face"
  tab.click("Undo anyway")
  expect saved_cuts(tab) == pip_cuts([bridge, crown, brow, bridge])
}

test "a flagged Redo changes nothing however often it's asked for, and can be left or insisted on" {
  tab = open_with(pip_cuts([bridge, crown, brow]))
  click_along(tab, [brow, bridge])
  tab.click("Cut anyway")
  tab.click("Undo")
  tab.click("Redo")
  tab.press("ctrl+shift+z")
  expect headline(tab) == "Redo would drop 1 face"
  tab.click("Leave it")
  expect saved_cuts(tab) == pip_cuts([bridge, crown, brow]) and tab.is_disabled("Undo")

  tab.click("Redo")
  tab.click("Redo anyway")
  expect headline(tab) == "The skin is in 2 pieces" and tab.is_disabled("Redo")
  tab.click("Undo")
  expect saved_cuts(tab) == pip_cuts([bridge, crown, brow])
}

test "one click on Start over, and a reload, doesn't lose a clean rug" {
  tab = open_finished(:pip)
  tab.click("Start over")
  tab.reload()
  expect saved_cuts(tab) == Set.of(Dragon.pip.guide())
  expect headline(tab) == "Shed in one piece!" and not tab.is_visible("Start over anyway")
}

test "Start over clears a curved, tangled or torn skin at once, and a clean one only when confirmed" {
  set_time_limit(120s)
  whose = each(Dragon.pip, Dragon.juniper)
  clean = clean_shed(whose, 3)
  hinge =
    Size(List.filled_by(69, i => i).first_where(i => not clean.has(i)) else panic("it has hinges"))
  (made, words) = each(
    (clean, "Shed in one piece!"),
    (Set.of(numbers_in(clean)[1..]), "The skin is still curved"),
    (careless_shed(whose, 3), "It's flat, but it lands on itself"),
    (with_cut(clean, hinge), "The skin is in 2 pieces"),
  )
  tab = open_with(made, dragon: whose, is_still: true)
  expect headline(tab) == words
  tab.click("Start over")
  if made == clean {
    tab.click("Start over")
    expect saved_cuts(tab, dragon: whose) == made and tab.is_disabled("Undo")
    expect headline(tab) == "Start over and lose this clean rug?"
    tab.click("Start over anyway")
  }

  expect saved_cuts(tab, dragon: whose).is_empty() and not tab.is_visible("Start over anyway")
  tab.click("Undo")
  if made.size > clean.size { tab.click("Undo anyway") }
  expect saved_cuts(tab, dragon: whose) == made and headline(tab) == words
}

test "Redo repeats a confirmed Start over without asking again" {
  tab = open_finished(:pip)
  for button in ["Start over", "Start over anyway", "Undo", "Redo"] { tab.click(button) }
  expect saved_cuts(tab).is_empty() and not tab.is_visible("Start over anyway")
}

test "the question about a clean rug can be left, and goes with a look at another dragon" {
  set_time_limit(120s)
  tab = open_finished(:pip, is_still: true)
  for way_out in 0..3 {
    tab.click(role(:button, "Start over"))
    wait(2s)
    expect tab.is_visible("Start over anyway") and not tab.is_visible("Print the model")
    expect not tab.is_visible("Build it")
    match way_out {
      0 => tab.click("Leave it")
      1 => tab.press("escape")
      else => {
        choose_dragon(tab, :juniper)
        expect not tab.is_visible("Start over anyway")
        choose_dragon(tab, :pip)
      }
    }

    expect not tab.is_visible("Start over anyway") and tab.is_visible("Print the model")
    expect saved_cuts(tab) == Set.of(Dragon.pip.guide())
  }
}

test "the question about a clean rug goes for good when the cuts change, in this tab or another" {
  set_time_limit(120s)
  (tab, other) = (open_finished(:pip), open_game())
  mender = each(tab, other)
  mender.press("n")
  tab.click("Start over")
  expect tab.is_visible("Start over anyway")
  mender.press("x")
  expect saved_cuts(tab).size == 23 and not tab.is_visible("Start over anyway")
  mender.click("Undo")
  expect headline(tab) == "Shed in one piece!" and not tab.is_visible("Start over anyway")
}

test "while Start over asks, a hinge isn't offered for splitting, and cutting it is still flagged" {
  tab = open_finished(:pip)
  tab.press("p")
  tab.click("Start over")
  expect headline(tab) == "Start over and lose this clean rug?" and tab.count(css(".forecast")) == 0
  tab.press("x")
  expect tab.is_visible("Cut anyway") and not tab.is_visible("Start over anyway")
}

test "the tooltip of Start over doesn't take the Escape that's meant for its question" {
  tab = open_finished(:pip)
  tab.hover("Start over")
  wait(1s)
  expect tab.is_visible(role(:tooltip))
  tab.click(role(:button, "Start over"))
  wait(1s)
  expect tab.is_visible("Start over anyway")
  tab.press("escape")
  expect not tab.is_visible("Start over anyway") and saved_cuts(tab).size == 24
}
