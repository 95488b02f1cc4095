# Reviews

The owner settled every point below on 2027-01-08. The replaced folder, the silent deletion of notes, `9am-12am`, namesakes from the list and direction marks have been mended. On the rest, the program stays as it is.

## 2027-01-07, at caea7ee
Two bugs were found, and the first loses data. Each case below was seen in the built program, with slots of 20 minutes.

### Bugs
**1. If the folder is renamed or replaced while it's open, the next change silently wipes another day.**
- Input:
  1. Run `tmp/main portraits`. Set up Acme with `9-10 Grey`, confirm Ann, and leave the program open.
  2. Run `mv portraits acme`.
  3. In a second window, run `tmp/main portraits`. Set up Zenith with `13-14 White`, and confirm Zoe.
  4. In the first window, sign up Bob, free `9-10`, and press `c`.
- Right answer: Zenith's day is untouched, and Bob is either saved with Acme's day or refused with a reason. NOTES.md says that only one copy can have a folder open, and only canceling undoes a confirmation.
- What it did: it said "Bob has 09:20, and is confirmed", replaced Zenith's `day.json` and running order with Acme's, and deleted Zoe's note. No file had Zoe any more, though the second window still showed her as confirmed. acme/ didn't have Bob. Neither window warned, and both exited with 0.
- With just one copy running: open a link, `current`, to one day's folder, point the link at another day's, and accept a signup. The other day is wiped.
- With just one day: replace the open folder with a copy of itself, as a restore would. A second copy of the program then opens it. Cy is confirmed at 09:40 in one window and Dee at 09:40 in the other, and Cy is lost.

**2. A Turkish backdrop that's typed in two cases becomes two backdrops (minor).**
- Input: the blocks are `9-10 Kırmızı, 13-14 KIRMIZI`. Ann wants Kırmızı, and is free `13-14`.
- Right answer: Ann gets 13:00, since NOTES.md says that backdrops whose names differ only in case are the same. `Weiß` and `WEISS` are taken as one.
- What it did: the form listed both spellings, and said "No room for Ann" on an empty day.

### For the owner to decide
The program does what NOTES.md or README.md says in each of these, but it could hurt.
1. **Should `u` put someone back on the waiting list?** The block is `9-9:20 Grey`, Ann is confirmed, and Eve is waiting. Canceling Ann by mistake seats Eve, so `u` is refused, even at once. Canceling Eve to free the slot then replaces Ann's undo, which that dialog doesn't mention, and Eve is no longer on the list. So on a full day with someone waiting for the slot, `u` can't mend a wrong cancellation.
2. **Should the notice keep names until their notes have been sent?** A signup says "Send new notes to Bob". Confirming the newcomer straight afterward replaces that, and nothing on screen then says that Bob has moved.
3. **Should an edited note outlive its appointment?** Put "Hi Ann," at the top of Ann's note, cancel her while notes/ can't be used, and quit at the warning. Once notes/ is back, the next run keeps her note and no longer warns. Confirm Bob, and two notes promise 09:00.
4. **Should an older `day.json` be opened without a warning?** Copy it, confirm Cy, quit, and put the copy back, as the message about a missing one invites. Just starting the program deletes Cy's note and rewrites the running order, which were the last records of Cy.
5. **Should more missing commas be caught?** `9-10 Grey 13-14: White` and `9-10 Grey;13-14 White` each become one morning block with a long name, since only whole words count as a period. The running order does show that name.

### What else was tried, with no bug found
- About 4,400 random changes, typed into the built program. Some 400 were undos, each compared with a separate full search for its time, its details, its refusal and the fewest moves. After each change, the bookings, the waiting list and the notes' names were checked.
- About 19,000 bursts of random keys, with the terminal resized as far down as one row or column. Nothing crashed.
- An undo pressed twice, after a new slot length, after the same name had signed up again, and with 13 moves, both warnings about a name and a failed save, at 80 by 24.
- Names with slashes, accents, Persian, Chinese, emoji, 300 letters or a note's own words. Periods that touch, fall a minute short, or start or end at 12am.
- A `day.json` that's cut short, a link or a broken link. A linked folder or notes/, a folder that's moved away with nothing in its place, and one day inside another's notes/.
- The largest days, by test/largest.py. The slowest preview took 21 seconds, where README.md says about 15.

## 2027-01-08, at 031fc07
No new bug was found. The code hasn't changed since the review above, so its two bugs and five questions are still open. Each case below was seen in the built program, with slots of 20 minutes unless it says otherwise.

### For the owner to decide
Each of these could be what's wanted, but it could hurt.
1. **Should seating from the list warn of a shared name?** The block is `9-9:40 Grey`, and Zoe is confirmed at 09:00. Ann and then Bob are waiting, each free `9-9:20`. Ann offers `9:20-9:40`, and is signed up afresh and confirmed. That preview warns that an Ann is waiting. But when Zoe is canceled later, the preview says "seat at 09:00 Ann" with no warning. Ann then has both slots, and Bob is still waiting. NOTES.md says that "the preview warns" of a shared name, and doesn't say which previews.
2. **Should a backdrop be renamable?** Set up `9-10 Gery`, and confirm Ann. Changing it to `9-10 Grey` is refused until she's canceled, so the slip stays on every note. If only waiting people want a backdrop, renaming it strands them, and neither the preview nor the notice says so. Eve waits for Blue, free `14-15`, and `10-11 Blue` becomes `14-15 Light blue`. She's left waiting beside three open slots, and only `l` says why.
3. **Should `9am-12am` be questioned?** It's a common slip for noon, and is read as 09:00-24:00. With the block `13-14 Grey`, someone who gives it is offered 13:00. The preview does show "Free 09:00-24:00".
4. **Should a note that's made by hand be deleted?** Copy Ann's note to `notes/1200-dana.txt`, and change its name and time to Dana and 12:00, for a guest who isn't booked. The next signup deletes it without a word, since it looks like an old note. NOTES.md says that "a copy of a note under another name" is left alone.
5. **Should a link in notes/ hold back a note?** Link `notes/0920-plan.txt` to a file outside the folder, and book Bob at 09:20. His note isn't written. A link named `2027-plan.txt` holds nothing back, but the screen still says that the notes are out of date, `w` doesn't clear that, and quitting exits with 1. The warning names the link, and says only "access is denied".
6. **Should closing the window let a save finish?** With 300 one-minute slots, accept a signup that moves everyone, and close the terminal 40 ms later. The day was saved, but only 42 of its 300 notes were there, and the running order was the old one. The next run mends the files, and doesn't say who moved. Ctrl-C does let the save finish.
7. **Should invisible direction marks be dropped from a pasted name?** A Hebrew name that ends in U+200F gets "Take out the control characters", with nothing on screen to take out.

### What else was tried, with no bug found
- About 700 random changes, with backdrops such as `PM white`, `a.m.`, `to 11` and `Rosé` in two encodings. After each, a separate script checked the text of every note, the running order's lines for booked and waiting people, the preview's moves, and that the notice named everyone whose note changed. Some 130 were `e` or `d` with nothing retyped, and each left the day and its notes the same.
- The mouse: over 100 clicks on a scrolled running order and on a waiting list with wrapped rows. `x` always asked about the person who was clicked, and clicks behind a dialog did nothing.
- Pasting from a spreadsheet or a calendar, with tabs, line breaks and narrow spaces. Pasting `xy` on the running order, a name of just a zero-width space, and bytes that aren't UTF-8.
- 100 real saves of a 299-move chain, met at a random moment by SIGKILL, SIGTERM, Ctrl-C or a closed terminal. No two notes ever promised one slot, and the next run always opened the day, put the notes right and left no stray file. A save that met a limit on file size changed nothing.
- A pipe and names that aren't UTF-8 in notes/. An empty argument, `-`, a plain file as the folder, no terminal, and NO_COLOR.
- Nine backdrops in the form, and a refusal that lists 60 open periods, at 80 by 24.
- A cancellation on a full day with as many waiting, none of whom fits, and 6 to 10 free periods for each booked person. Its preview took 0.4 seconds with 300 slots, and 24 seconds with 1,440.
