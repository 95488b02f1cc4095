# Notes

## Rules that must always hold
1. Nobody is placed outside the times that they said they were free, or in front of the wrong backdrop.
2. Each slot holds one person, so no two appointments overlap.
3. A confirmed appointment never moves.
4. Nobody is turned away, or left waiting, if some rearrangement of the unconfirmed people would make room for them.
5. Nobody loses their appointment to make room for someone else.
6. The waiting list keeps its order. Nobody leaves it except by being seated or taken off with `x`, and nobody is seated at the cost of someone who's ahead of them.
7. `u` brings a person back at most once for each cancellation, with the name, backdrop, free times and status that they had.
8. No appointment changes until its preview is accepted, and what's saved is what the preview showed.
9. A refused form or folder changes no appointment and no file. The form stays open, with all that was typed.
10. Every day that the program has saved still opens as it was, and whatever `e` and `d` fill in for it is accepted, with the same meaning.
11. A crash or a failed save during the first setup never leaves a folder that's refused for its missing `day.json`.
12. A folder that has taken the open one's place before a save is never changed by that save.
13. In a run that isn't cut short, no note is deleted unless a change that was accepted accounts for it, or the screen says whose it was.

## Other rules

### Times and backdrops
- The day runs from 00:00 to 24:00, with no time zone. A time without am or pm is on the 24-hour clock, unless README.md's limit on early hours refuses it. A period has am or pm on both times or on neither.
- Slots run from the start of each block, and spare minutes at its end aren't used. The form refuses a block that's shorter than one slot. A slot may span two free periods that touch.
- Backdrops whose names differ only in case are the same backdrop. It keeps its spelling while anyone who's booked or waiting has chosen it, and someone who's brought back by `u` gets the day's spelling.
- A backdrop's name can't have a comma. Only whole words count as a period in it, and only with times that are on the clock, so "Grey (13-16)" and "Roll 25-30" are names.
- The direction marks that every field ignores are U+061C, U+200E, U+200F, U+202A to U+202E, and U+2066 to U+2069.

### Appointments
- Each signup ends with a choice between flexible and confirmed, which has no default. Only canceling undoes a confirmation.
- A confirmation promises the start time. The date and place may change, and so may the slot length if the whole slot is still in the person's free times. The preview warns that everyone's note changes.
- An edited person keeps their slot if it still suits them, unless they then move for someone on the list. If there's no room for the edit, they keep their old appointment, and are never put on the list.
- A change to the day is refused if anyone would lose their appointment. If those whose slots no longer suit them can all be placed without moving anyone else, nobody else moves.
- Two people may have the same name. The preview warns of it, whether they're booked or waiting, and gives the other's final time or number. For someone who's seated from the list it gives every namesake, and lists them ahead of the others who are seated.

### The waiting list
- Once a signup has found no room, its form offers the list until it's closed, even if the times fit no slot. The key reads the form again, so it refuses a mistake, and opens the ordinary preview if the person now fits.
- A change is worked out, or refused, without regard to the list. Then each waiting person in turn, even one who was just edited, is seated as a signup would be, or keeps their place. That may move someone who was just edited or seated, and the moves in all needn't be the fewest. The change and its seating are one save and one preview, which gives only final times, and lists as moves only those who were already booked.
- A waiting person whose backdrop goes keeps their place, and their edit form still has that backdrop. Its name still counts as saved, so it may have a period in it.

### Undo
- The last cancellation that was saved stays on offer through other changes and refusals, until it's taken back, another is saved, or the program quits. Taking someone off the waiting list isn't a cancellation.
- `u` fits the person into the day as it now is. Whoever the cancellation seated keeps an appointment, and whoever it moved isn't moved back unless that's needed. A flexible person whose old time can't be freed, or no longer suits them, is placed as a signup would be. A refusal puts nobody on the list.

### The notice and the files
- After a change, the notice names everyone whose note changed, including those who were seated from the list or brought back. It lasts until the next change, and isn't saved.
- A change that can't be saved isn't made on screen, and can be tried again. If the save got as far as replacing `day.json`, the day on screen is saved again. If that fails too, the screen says so until `w` or the next change saves it, and quitting in that state exits with 1. A first setup that couldn't be saved isn't taken back.
- If the day is saved but the running order or a note can't be written, the screen says so until `w`, the next change or the next run writes them. Quitting in that state exits with 1. The other files are still written, except that a new note waits for an old one with the same time that can't be read or deleted.
- While the folder's name leads to another folder, even an exact copy, or to none that can be reached, a change, a first setup and `w` are refused, and any dialog stays open. That alone doesn't make quitting exit with 1.
- The running order and the notes are put right at the start, after a change and after `w`, even if they were edited by hand. An old note is deleted however it was edited, unless the program stops before it can do so. A stray note that's only replaced by the day's own, for the same name and time, isn't mentioned. Other files in notes/ are left alone, including a copy of a note whose file name doesn't match its text.
- If `day.json` is missing, and notes/ or a file in it that's named like a note can't be read, the message that refuses the folder names that file.
- `day.json` is read only at the start, and editing it by hand isn't supported, beyond the checks that are made then. Those allow a block that's too short for a slot, and a backdrop with a comma or in two cases, though `d` may then refuse the blocks. If an edit leaves someone waiting who fits, the next cancellation, edit or change to the day seats them.
