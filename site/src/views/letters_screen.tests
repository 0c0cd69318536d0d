import test_tabs { css, open_tab }
import ../helpers {
  SaveForm, all_stored, click_move, has_label, open_lean, perform, save_wins, text_of,
}
import ../rules/score { model_answer }
import ../rules/seasons { Season }

with test_tabs

test "every party can be played by clicks to three laurels" {
  party = each(Party.all)
  tab = open_tab("/?party={party.name}")
  for move in model_answer(party) { click_move(tab, move) }
  tab.click("Read the letters")
  expect text_of(tab, "li.earned") == "Every story told | Nobody suspected | Home by lamplight"
  expect tab.count(css(".letter")) == [1, 1, 2, 2, 2, 3][Int(party)]
  expect tab.count(css("nav .primary")) == if party == :legend { 0 } else { 1 }
}

test "a doubt costs a laurel, and shows in the letter" {
  tab = open_tab("/?party=coward")
  perform(tab, "bones@C3 lion@B3 1: poet@A4 6: C2-C3 8:")
  tab.click("Read the letters")
  expect text_of(tab, "li.earned") == "Every story told | Home by lamplight"
  expect text_of(tab, "#effort") == "You used 4 labours. A perfect visit can be had with 3."
  expect text_of(tab, ".signature") == "Philon, who stood his ground"
  expect text_of(tab, ".suspicious").starts_with("P.S. One odd thing.")
  expect tab.count(css(".doodle[transform^='translate(150 250)'] [data-emblem=lion]")) == 1
  tab.click("Next: The Undefeated")
  expect has_label(tab, "Kallisto in A3")
}

test "when one of two guests has a doubt, it costs the laurel and shows in that letter alone" {
  tab = open_tab("/?party=mourners")
  perform(tab, "E2-E3 1: C4-D4 3: shade@D2 E1-E2 4: D4-E4 17:")
  expect text_of(tab, ".suspicion") == "Suspects nothing | Uneasy"
  tab.click("Read the letters")
  expect text_of(tab, "li.earned") == "Every story told | Home by lamplight"
  expect tab.count(css(".suspicious")) == 1
  expect text_of(tab, "[aria-label^=Nikias] .suspicious")
    == "P.S. One odd thing. I clearly remembered a doorway where I found a wall. It may have been the light."
}

test "there are no letters until a visit is over, nor after it's started again" {
  tab = open_tab("/?party=coward&letters=open")
  expect tab.count(css(".letter")) == 0
  tab.visit("/?party=coward")
  perform(tab, "4:")
  tab.click("Read the letters")
  expect text_of(tab, ".signature") == "Philon, who is still afraid"
    and tab.count(css("li.earned")) == 0
  expect text_of(tab, "#effort").starts_with("There are no laurels until")
    and text_of(tab, ".primary") == "Try again"
  tab.click("Try again")
  tab.click("Start again")
  expect has_label(tab, "Philon in A2")
  tab.back()
  expect tab.count(css(".letter")) == 0
}

const two_like_doubts = "bones@C3 lion@B3 1: poet@A4 6: C3-D3 C2-D2 8:"

test "two like doubts can be told apart, and the postscript doesn't say the same thing twice" {
  tab = open_tab("/?party=coward")
  tab.click("Diary")
  perform(tab, two_like_doubts)
  lines = ["C2 and D2", "C3 and D3"].map(
    it => "Philon frowns: the map shows a wall between {it}, where there's now a doorway."
  )
  expect tab.texts(css(".diary .doubt")) == lines.map(it => "Step 8. {it}")
  expect text_of(tab, "#news") == lines.join(" ") + " Philon steps out into the daylight."
  tab.click("Read the letters")
  expect text_of(tab, ".postscript")
    == "P.S. My map showed a wall where I found a doorway. The very same thing happened a second time. "
      + "Somebody was moving things about. I suppose even the fright was laid on for me."
  expect tab.count(css("li.earned")) == 2
}

test "trying again asks first, and declining changes nothing" {
  tab = open_tab("/?party=coward")
  perform(tab, two_like_doubts)
  tab.click("Read the letters")
  (letters, as_saved) = (text_of(tab, ".letter"), all_stored(tab))
  tab.click("Try again")
  expect tab.is_visible("Start this visit again?")
  if each(true, false) { tab.click("Cancel") } else { tab.press("escape") }
  expect text_of(tab, ".letter") == letters and all_stored(tab) == as_saved
  tab.reload()
  expect text_of(tab, ".letter") == letters

  tab.click("Try again")
  tab.click("Start again")
  expect has_label(tab, "Philon in A2") and text_of(tab, "#oil") == "16 steps"
  tab.click("Guest book")
  expect tab.count(css("[data-party=coward] .earned")) == 2
}

test "the answer still decides, if another tab takes a step back while the question is open" {
  tab = open_tab("/?party=coward")
  perform(tab, "4:")
  tab.click("Read the letters")
  tab.click("Try again")
  expect tab.is_visible("Start this visit again?")
  open_tab("/?party=coward").click("Undo")
  (answer, room) = each(("Cancel", "C3"), ("Start again", "A2"))
  tab.click(answer)
  expect has_label(tab, "Philon in {room}")
}

test "every party can be played by clicks to four laurels in the lean season" {
  party = each(Party.all)
  tab = open_lean(party)
  for move in model_answer(party, season: :lean) { click_move(tab, move) }
  tab.click("Read the letters")
  expect text_of(tab, "li.earned")
    == "Every story told | Nobody suspected | Home by lamplight | Not a stone out of place"
  expect text_of(tab, "header p").ends_with(" · Lean season")
  expect tab.count(css(".letter")) == [1, 1, 2, 2, 2, 3][Int(party)] + 1
  expect text_of(tab, ".letter:last-child .signature").starts_with("The Minotaur, ")
  labours = [10, 6, 4, 6, 8, 14][Int(party)]
  expect text_of(tab, "#effort")
    == "You used {labours} labours. A perfect visit can be had with {labours}."
}

test "after a lean visit, the buttons keep to the lean season, and Next needs it to be open" {
  tab = open_tab("/")
  is_next_open = each(true, false)
  var wins = Season.all.map(season => Booking { party: :coward, season })
  if is_next_open { wins.push(Booking { party: :champion, season: :ordinary }) }
  save_wins(tab, wins, form: each(SaveForm.all))
  tab.visit("/?party=coward&season=lean&letters=open")
  expect tab.is_visible("Next: The Undefeated") == is_next_open
  if is_next_open {
    tab.click("Next: The Undefeated")
    expect has_label(tab, "Kallisto in A3") and text_of(tab, "#oil") == "26 steps"
    tab.back()
  }

  tab.click("Back to the labyrinth")
  expect text_of(tab, "#oil") == "2 steps"
  tab.click("Read the letters")
  tab.click("Try again")
  tab.click("Start again")
  expect text_of(tab, "#oil") == "20 steps"
  tab.visit("/?party=coward&letters=open")
  expect (tab.count(css(".laurels li")), tab.count(css("li.earned"))) == (3, 3)
}

test "what's left out costs a laurel and goes in his letter, until it's undone and put back" {
  tab = open_lean(:champion)
  perform(tab, "2: C1-C2 5: D1-E1 sphinx@D1 14:")
  tab.click("Read the letters")
  expect text_of(tab, ".laurels li:not(.earned)") == "Not earned: Not a stone out of place"
  expect text_of(tab, "#effort") == "You used 3 labours. A perfect visit can be had with 6."
  expect text_of(tab, ".to-company").contains(
    "I didn't put back the sphinx at D1, the passage between C1 and C2, and the passage between D1 and E1."
  )
  tab.click("Guest book")
  expect tab.count(css("[data-lean=champion] [aria-label='3 of 4 laurels']")) == 1

  tab.click(css("[data-lean=champion]"))
  for _ in 0..2 { tab.click("Undo") }
  perform(tab, "sphinx@off walk C1-C2 D1-E1 walk")
  tab.click("Read the letters")
  expect text_of(tab, ".to-company").contains("Everything is back")
  tab.click("Guest book")
  expect tab.count(css("[data-lean=champion] [aria-label='4 of 4 laurels']")) == 1
  expect text_of(tab, ".booking small, .lean small") == "3 labours, par 3 | 6 labours, par 6"
}
