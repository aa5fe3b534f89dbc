# Reviews

## 2027-01-08, of 5a94357

**No bug found.**

### What I tried

All of it was on the released page in Chromium, with the date set by hand.

- About 900 random steps in spring, summer, autumn and winter: checks, forgotten entries, Undo, moves,
  repottings, trips and "Welcome back". The brief's rules, the ticket's two must-holds, a forgotten entry's
  room and mark, and the plan staying once you've left all held.
- Double clicks and taps, a phone's screen, an impossible date, midnight with a panel open, Undo after
  another tab's entry, and full storage.
- Odd names through a reload and a backup. Backups that were cut short, out of order, missing a room, or
  had a pot twice, huge ids or the year 9909. A saved diary that was cut short.
- 100 pots with 50,000 entries and a 120-day trip. No step took over about 3 seconds.

### For the owner to decide

README.md or the ticket allows each of these, but each could hurt. The worst come first. Pots are as in the
ticket's cases. Unless a case says otherwise, Basil has 3–7 days and was watered on Jan 1, 2028, and you're
away from Jan 1 to 15.

1. **A forgotten check can be timed across a trip.** On Jan 17 record a watering, and then add "Wet, left it"
   for Jan 15. It isn't marked, so it's timed from Jan 1, and Basil gets 4–11 days with no warning. Recorded on
   time, it's marked and Basil keeps 3–7. Order matters too: in the ticket's case 5, add the watering before
   the damp check, and that check is timed and gives 4–9. Should any forgotten check be marked if a trip lies
   between it and its watering?
2. **One entry ends the reminder for the whole trip.** Go away until Jan 8, and on that day extend it to Jan 22
   and press "Record these" on the list that shows. On Jan 22 three visits are unrecorded, but Basil's panel
   has no reminder, and "Wet, left it" gives 4–11 days. So does that check on Jan 13, if you're home early and
   haven't pressed "I'm back". Should the reminder last until the last planned visit is accounted for?
3. **A trip that's under way can be lost with one press.** On Jan 14 plan a trip for February, or on Jan 13 press
   "Forget it". Nothing asks, and there's no Undo. On Jan 15 there's no list and no reminder, and "Wet, left
   it" gives 4–11 days. Should it ask first, or keep the visits so far?
4. **"The others need nothing" can still be untrue.** Add a mint on Jan 2 and water it. It's nowhere on the Trip
   screen, and the note still ends that way. It does too if you plan again on Jan 8 with no sitter's days and
   Jan 22 as the day back: it lists only Jan 6, while Basil is "Dry for up to 11 days".
5. **The same check counts again each time it's recorded.** Basil was watered on Dec 20. "Wet, left it" three
   times on Jan 1 gives 4–11, 7–16 and then 10–18 days. Should only a day's last check be timed?
6. **A true entry can be refused.** Fern was watered on Dec 22, and has "Dry, watered it" on Jan 1. "Wet,
   watered it" for Dec 29 is refused, to keep the brief's rule, though the ticket asks for all six answers.
   "Damp, watered it" is taken, and brings the watering from Jan 9 to Jan 6.
7. **A wet check can bring a sitter's visit forward.** Fern was watered on Dec 25, and is to be watered as you
   leave and on Jan 9. After "Wet, left it" on Jan 1, the visits are Jan 4 and 13.
8. **A check bars the list.** After "Damp, left it" on Jan 15, neither of Basil's visits can be ticked in
   "Welcome back", though each could now be added as a forgotten entry.
9. **Undo ticks the list again.** Untick Jan 6, and press "Record these" and then Undo. Jan 6 is ticked, so a
   second press would record a watering that never happened.
10. **A date that goes back can drop a pot from the note.** Check Basil on Jan 2. With the device back on Jan 1, as
    after a flight west, check another pot. From Jan 2 on, Basil is under "Check its dates" with no visits.

I also saw two limits that README.md gives: a dry check lengthened a borrowing fern from 1–3 days to 3–6, and
deleting a recorded visit timed the next check across the trip.
