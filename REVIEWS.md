# Reviews

## 2027-01-08, of 5a94357

**No bug found.**

### What I tried

All of it was on the released page in Chromium, with the date set by hand.

- About 900 random steps in spring, summer, autumn and winter: checks, forgotten entries, Undo, moves,
  repottings, trips and "Welcome back". The brief's rules, the ticket's two must-holds, a forgotten entry's
  room and mark, and the plan staying once you've left all held.
- Double clicks and taps, a phone's screen, an impossible date, midnight with a panel open, Undo after
  another tab's entry, and full storage.
- Odd names through a reload and a backup. Backups that were cut short, out of order, missing a room, or
  had a pot twice, huge ids or the year 9909. A saved diary that was cut short.
- 100 pots with 50,000 entries and a 120-day trip. No step took over about 3 seconds.

### For the owner to decide

README.md or the ticket allows each of these, but each could hurt. The worst come first. Pots are as in the
ticket's cases. Unless a case says otherwise, Basil has 3–7 days and was watered on Jan 1, 2028, and you're
away from Jan 1 to 15.

1. **A forgotten check can be timed across a trip.** On Jan 17 record a watering, and then add "Wet, left it"
   for Jan 15. It isn't marked, so it's timed from Jan 1, and Basil gets 4–11 days with no warning. Recorded on
   time, it's marked and Basil keeps 3–7. Order matters too: in the ticket's case 5, add the watering before
   the damp check, and that check is timed and gives 4–9. Should any forgotten check be marked if a trip lies
   between it and its watering?
2. **One entry ends the reminder for the whole trip.** Go away until Jan 8, and on that day extend it to Jan 22
   and press "Record these" on the list that shows. On Jan 22 three visits are unrecorded, but Basil's panel
   has no reminder, and "Wet, left it" gives 4–11 days. So does that check on Jan 13, if you're home early and
   haven't pressed "I'm back". Should the reminder last until the last planned visit is accounted for?
3. **A trip that's under way can be lost with one press.** On Jan 14 plan a trip for February, or on Jan 13 press
   "Forget it". Nothing asks, and there's no Undo. On Jan 15 there's no list and no reminder, and "Wet, left
   it" gives 4–11 days. Should it ask first, or keep the visits so far?
4. **"The others need nothing" can still be untrue.** Add a mint on Jan 2 and water it. It's nowhere on the Trip
   screen, and the note still ends that way. It does too if you plan again on Jan 8 with no sitter's days and
   Jan 22 as the day back: it lists only Jan 6, while Basil is "Dry for up to 11 days".
5. **The same check counts again each time it's recorded.** Basil was watered on Dec 20. "Wet, left it" three
   times on Jan 1 gives 4–11, 7–16 and then 10–18 days. Should only a day's last check be timed?
6. **A true entry can be refused.** Fern was watered on Dec 22, and has "Dry, watered it" on Jan 1. "Wet,
   watered it" for Dec 29 is refused, to keep the brief's rule, though the ticket asks for all six answers.
   "Damp, watered it" is taken, and brings the watering from Jan 9 to Jan 6.
7. **A wet check can bring a sitter's visit forward.** Fern was watered on Dec 25, and is to be watered as you
   leave and on Jan 9. After "Wet, left it" on Jan 1, the visits are Jan 4 and 13.
8. **A check bars the list.** After "Damp, left it" on Jan 15, neither of Basil's visits can be ticked in
   "Welcome back", though each could now be added as a forgotten entry.
9. **Undo ticks the list again.** Untick Jan 6, and press "Record these" and then Undo. Jan 6 is ticked, so a
   second press would record a watering that never happened.
10. **A date that goes back can drop a pot from the note.** Check Basil on Jan 2. With the device back on Jan 1, as
    after a flight west, check another pot. From Jan 2 on, Basil is under "Check its dates" with no visits.

I also saw two limits that README.md gives: a dry check lengthened a borrowing fern from 1–3 days to 3–6, and
deleting a recorded visit timed the next check across the trip.

## 2027-01-08, a second review, of fbf937b

**No bug found.** The code is the same as in the review above, so I looked where that one didn't.

### What I tried

All of it was on the released page in Chromium, with the date set by hand.

- Two years of following today's list in each hemisphere, with four made-up pots and 24 trips in all, on random
  sitter's days. Every visit was on a ticked day, and every "Welcome back" list matched its plan. A fern
  that takes 9 and 17 days was put at 8–10 and 16–19, and the basil was never left dry.
- The keyboard: dates typed a digit at a time, years of two and five digits, the list of kinds, Escape in a form
  over a panel, and Undo by F8. Dragging by mouse and by touch, canceled, and while another tab changes the rooms or
  removes the pot.
- Five time zones near midnight, a leap day, a change of clocks, and five browser languages. Hebrew and Arabic
  names, and a narrow phone in dark mode.
- Sorting Drying times, copying the note, removing every room, Undo of a repotting under an open form, two waiting
  lists, the Back button, and a diary from before plans were saved.
- One backup chosen twice, and one with a byte order mark. Storage that's blocked, or full and then freed, in
  one tab and in two. The page warned of every failed save, and no tab overwrote another's entry.
- 300 pots with a list of 7,241 waterings, where no step took over 4 seconds. With 1,000 pots, a check took 5
  seconds and a forgotten one 11.

### For the owner to decide

README.md or the ticket allows each of these or is silent, but each could hurt. The worst come first, and the
numbers go on from those above. Pots are as in the ticket's cases, and dates are in 2028.

11. **A planned visit outweighs a check that says it wasn't watered.** Basil was watered on Jan 1, and you're away
    from Jan 1 to 15. The sitter finds it wet on Jan 6 and leaves it, as the note asks, and you record "Wet, left it"
    that day. "Welcome back" still ticks a watering for Jan 6. Planning again on Jan 7 takes it as made too: Basil is due on
    Jan 8, but its next visit is Jan 12, with no "Dry for up to". After "Dry, left it", the shelf says "Needs water"
    and the visit is Jan 10. Should a "Left it" on a visit's day count against that watering?
12. **"Keep them" also keeps the example's trip,** which the banner doesn't mention. Press it on Jan 1, and add and
    water a fern of your own. On Jan 12, "Welcome back" ticks a watering of it for Jan 8, and your "Damp, left it" is
    marked "not timed: after a trip" for good. You never went away. Should that trip go with the banner?
13. **A slip in the year is now taken without a word.** Basil was watered on Jan 1. On Jan 10, add the watering of
    Jan 8 but type 2027. The message is "Basil: watered. Next watering today.", with no date, and the entry goes a
    year back. "Wet, left it" then gives 4–11 days. Should the message give a forgotten entry's date?
14. **A second trip ignores the first one's unanswered list.** Fern was watered on Jan 1, and has a visit on Jan 9.
    Back on Jan 10, plan to leave again that day until Jan 16. The Trip screen says to water it as you leave, a day
    after the sitter did, and doesn't mention the list. After "Record these", it's "Fine with their usual care".
15. **Correcting a room spoils what was learned in it.** "Start my own" makes an ordinary room. Basil has been found
    dry there after 5 days, six times running, and has 4–5 days. Change the room to "Cool and shady", as it always was, and
    Basil has 6–7, as if it had moved. Should the form ask whether the room has changed or was described wrongly?
16. **A check on the day of leaving can change a note that's been sent.** Fern was watered on Dec 29, and for Jan 1 to 15
    the note has Jan 6 and 14. Record "Dry, watered it" on Jan 1, and it has Jan 6 and 11. The screen always says to look
    again, but not that the note has changed. "Welcome back" then ticks Jan 11, though a sitter with the first note
    comes on Jan 14.
17. **A late entry can go untimed with no sign.** Fern was watered on Dec 22. On Jan 1, move it to a humid room, and add
    "Damp, left it" for Dec 30. With no later entry, that counts as made in the new room, so Fern has 6–14 days. Added
    before the move, it gives 9–14. And a forgotten check from before you left is marked "after a trip", if the next entry is marked.
18. **Names that look alike can go unwarned.** Two basils in Hall are both listed as "Mum's basil (Hall)" with no warning,
    if one name has a no-break space, as pasted text may. Nor is there one if they differ just by a curly apostrophe.

I also saw the limit that README.md gives for spring and autumn checks: after two years, a cactus that takes 10 and 60
days had 15–18 for summer.
