# Notes

## Rules that must always hold
1. Nobody is placed outside the times that they said they were free.
2. Nobody is placed in front of the wrong backdrop.
3. Each slot holds one person, so no two appointments overlap.
4. A confirmed appointment never moves.
5. A person is turned away only when no rearrangement of the unconfirmed people would make room.
6. Nobody loses their appointment to make room for someone else.
7. No appointment changes until its preview is accepted, and what's saved is what the preview showed.
8. A refused form or folder changes no appointment and no file. The form stays open, with all that was typed.
9. Every day that the program has saved still opens as it was, and whatever `e` and `d` fill in for it is accepted, with the same meaning.
10. A crash or a failed save during the first setup never leaves a folder that's refused for its missing `day.json`.
11. Nobody is left waiting if some rearrangement of the unconfirmed people would make room for them.
12. Nobody is seated from the waiting list at the cost of someone who's ahead of them on it.
13. Nobody leaves the list except by being seated or taken off with `x`, and the rest keep their order.
14. Whoever is brought back by `u` has the name, backdrop, free times and status that they had when they were canceled.
15. One cancellation never brings a person back twice.
16. A folder that has taken the open one's place before a save is never changed by that save.
17. In a run that isn't cut short, no note is deleted unless a change that was accepted accounts for it, or the screen says whose it was.

## Other rules
- Flexible means not confirmed. Each signup ends with a choice between the two, which has no default.
- Only canceling undoes a confirmation.
- A confirmation promises the start time. The date and place may change, and so may the slot length if the whole slot is still in the person's free times. The preview warns that everyone's note changes.
- A signup or an edit moves as few people as possible, before anyone is seated from the list. A newcomer who needs no moves gets the earliest open slot that suits them.
- An edited person keeps their slot if it still suits them, unless they then move for someone on the list. If there's no room for the edit, they keep their old appointment, and are never put on the list.
- A change to the day is refused if anyone would lose their appointment. If those whose slots no longer suit them can all be placed without moving anyone else, nobody else moves. Otherwise it needn't move the fewest.
- Slots run from the start of each block. Spare minutes at its end aren't used, and the form refuses a block that's shorter than one slot. In an edited `day.json`, such a block just has no slots.
- The day runs from 00:00 to 24:00, with no time zone. A time without am or pm is on the 24-hour clock, unless README.md's limit on early hours refuses it. A period has am or pm on both times or on neither.
- The direction marks that every field ignores are U+061C, U+200E, U+200F, U+202A to U+202E, and U+2066 to U+2069.
- A slot may span two free periods that touch.
- Backdrops whose names differ only in case are the same backdrop. A backdrop's name can't have a comma. Neither is checked in an edited `day.json`, whose blocks `d` may then refuse.
- Only whole words count as a period in a backdrop's name, and only with times that are on the clock. So "Grey (13-16)" and "Roll 25-30" are names.
- Two people may have the same name. The preview warns of it, whether they're booked or waiting, and gives the other's final time or number. For someone who's seated from the list it gives every namesake, and lists them ahead of the others who are seated. A shared name never changes who is seated.
- Once a signup has found no room, its form offers the waiting list until it's closed, even if the times fit no slot. The key reads the form again, so it refuses a mistake, and opens the ordinary preview if the person now fits.
- A cancellation, an edit or a change to the day is worked out, or refused, without regard to the list. Then each waiting person in turn is seated as a signup would be, as flexible, or keeps their place. That may move someone who was just edited or seated, and the moves in all needn't be the fewest.
- The change and its seating are one preview and one save. The preview gives only final times, and lists as moves only those who were already booked.
- A waiting person who's edited keeps their place, or is seated if they now fit.
- A waiting person whose backdrop goes keeps their place, and their edit form still has that backdrop. If it returns, in upper or lower case, it takes the spelling that they chose. Its name still counts as saved, so it may have a period in it.
- Waiting people get no note. A day that was saved before there was a list opens with nobody waiting.
- Only the last cancellation that was saved can be taken back. It stays on offer through other changes and refusals, until it's taken back, another is saved, or the program quits. Taking someone off the waiting list isn't a cancellation.
- If someone else has the time that's being taken back, as few flexible people as possible move to free it. Whoever the cancellation seated keeps an appointment, and whoever it moved isn't moved back unless that's needed.
- If that time can't be freed, or no longer suits the person, `u` is refused for someone who was confirmed. Someone who was flexible is placed as a signup would be, with a warning that it isn't their old time, and is refused only if there's no room at all. A refusal gives their details, puts nobody on the list, and leaves the notice as it was.
- If their backdrop has changed case since the cancellation, they come back with the day's spelling of it.
- If `day.json` is missing, and notes/ or a file in it that's named like a note can't be read, the folder is refused, and the message names that file.
- While the folder's name leads to another folder, even an exact copy, or to none that can be reached, a change, a first setup and `w` are refused. The screen says to put the folder back or reopen the day, and any dialog stays open. That alone doesn't make quitting exit with 1.
- A change that can't be saved isn't made on screen, and can be tried again. If the save got as far as replacing `day.json`, the day on screen is saved again. If that fails too, the screen says so until `w` or the next change saves it, and quitting in that state exits with 1. A first setup that couldn't be saved isn't taken back.
- If the day is saved but the running order or a note can't be written, the screen says so until `w`, the next change or the next run writes them. Quitting in that state exits with 1. The other files are still written, except that a new note waits for an old one with the same time that can't be read or deleted.
- The running order and the notes are overwritten if they're edited by hand. An old note is deleted even if it was edited, unless the program stops before it can do so. Other files in notes/ are left alone, including a copy of a note whose file name doesn't match its text.
- After a change, the notice names everyone whose note changed, including those who were seated from the list or brought back. It lasts until the next change, and isn't saved.
- A deleted note that no change of this run accounts for is added to the notice, at the start, after a change or after `w`. A note that's only replaced by the day's own, for the same name and time, isn't mentioned.
- Editing `day.json` by hand isn't supported, beyond the checks that are made as it's read. If that leaves someone waiting who fits, the next cancellation, edit or change to the day seats them.
- `day.json` is read only at the start, so the next change overwrites any edit made since. Only one copy of the program can have a folder open.
