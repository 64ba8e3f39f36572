# Notes

## Open questions
None.

## Rules that must always hold
1. No room is promised to two parties. A room that's checked in is promised to nobody until it's vacated.
2. Guests only get rooms that have what they need. A family that needs connecting rooms gets two with a door between them, and waits for both.
3. A room is never shown as ready before it has passed inspection, or if a line that can't be read has mentioned it since.
4. A flexible guest never takes the only room that suits another if an equally early alternative exists.
5. A suggested change shortens the wait by as much as it says, and drops no room from the lists.
6. The longest waits are at the top, and no expected guest is missing from the board.
7. What the board says it has recorded is in the log, and it never removes anything from the log.
8. A key never acts on a guest who wasn't picked.
9. A check-in to an unknown room, to half of a family's pair or to somebody else's room always brings a warning.
10. Apart from the room in hand, no promise counts on an attendant working during a break or outside her shift.
11. A change suggested for one guest never turns an earlier guest's wait into "no room".
12. While a guest is in a room, the board never counts on cleaning it before the time that they last gave.
13. Page 4 lists every held room.

## Other rules

### Who gets which room
- Having a room at all comes before anybody's wait. The lobby is served in the order that it came, and a tie goes to the party listed first. A late guest keeps their place, and a promise may move to another room until check-in.
- A wait counts from now for a guest who is late or in the lobby, and otherwise from their expected time. Two rooms that are both ready by then are "equally early".
- The only room that suits a guest, or half of a family's only pair, is kept free even while that party can't have it, however many others have to move, so long as nobody waits longer. It isn't kept free by giving away another such room.
- A group that needs more than two rooms is entered as several parties. Rooms whose guests stay on aren't in the plan, and only show as a slower pace.
- The suggestion for a wait is the change found with the least waiting for everybody, and of two with the same waits, the one that leaves fewer rooms over. It says how many others it delays, later guests it leaves with no room, and rooms it newly leaves over. It only moves a room to somebody who would finish it, and never asks her to stand idle while one on her list is empty.

### Cleaning
- Once she's free and at work, an attendant takes the first room on her list that's empty. One that she wouldn't finish within her shift stays on the list, and she tries the next. A room that's on no list, and hasn't been started or inspected, is promised to nobody, though a suggestion may give it to an attendant.
- A cleaning pauses for a break, and ends when its attendant starts another room or the room is inspected. An overdue cleaning or inspection is assumed to end in a minute, even during a break, and an occupied room to stay so for at least 10 more. Inspections take no account of shifts or breaks.
- A pace is the median of today's timings. The plan's figure counts as one for the hotel, and the hotel's pace as one for each attendant. A timing leaves out her breaks as they now stand. A touch-up, a cleaning that was all break, and a line that's dated later than now give none.
- An empty room can be inspected without being cleaned, but an occupied one can't. One that fails goes to the top of its attendant's list at half the usual time, or on no list if it had passed.
- A start implies a departure. A `departed` or a `vacated` after an inspection makes the room dirty again. `vacated` empties any room, but `departed` and `leaving` are skipped for one that's checked in, where `d` logs `vacated` and `t` is refused.
- `leaving` makes a room occupied until its time, which may be past. The latest one counts, until a `departed`, a `vacated`, a start or a check-in. It drops any cleaning under way, untimed, and the room then needs a whole one. A room on a list keeps its place. Any other goes last for the attendant that page 2 names, or else for whoever has it in the plan.
- A shift or a break includes its first minute and not its last, and a planned break may lie outside the shift. A start begins a shift that's still to come, but never moves its end. The latest `off` sets that, even to before it begins. The time in an `off` or a `leaving` counts from the plan's day, whatever the line's date.
- `break` replaces the planned break that starts nearest, within 60 minutes, and lasts as long, even if that one is over or was cut short. A tie goes to the earlier, and each is replaced once. With none to replace it lasts 15 minutes, and during a logged break it's skipped. `back`, or starting a room, ends every break that she's on.

### The files
- The board won't start if the plan has a mistake or is also the log. The first key creates a missing log. If a file goes bad later, the board keeps its last good copy and warns that it's out of date.
- A line is skipped, with a warning, if it's impossible, unfinished, unreadable, from before the plan's day, or over 5 minutes ahead of the clock. One that's less far ahead moves the board's clock up to it. A check-in, a failure, a `leaving` or a hold counts at once and with no warning, however far ahead it's dated. A rehearsal leaves out every line whose time hasn't come.
- A ready room is held if its number is in a walk-in's name, as in `checked-in 101 102 Smith`, or in a line that's unfinished or unreadable, such as a failure with a remark or a start by an unknown attendant. Any space or punctuation sets a number apart, but no part of a date or a time is one, even the 30 in `11:40:30`. Such a line counts at its own time, if it has one, and also after the inspections above it of the rooms that it mentions.
- A check-in is always believed, even for a walk-in or a room that wasn't ready, and its `+` may have spaces around it. If it names none of the plan's rooms, its party stays on the board, in the lobby. Otherwise the party is off the board, even if its room is later vacated.
- Page 4 lists each faulty check-in once, with all that's wrong with it, which includes naming no guest. A room is somebody else's if it has been checked in under another name, or none, since it was last vacated. Last night's guest doesn't count, even with a late checkout.
- A family's rooms are counted at each of its check-ins, without any that have been vacated. A second room ends the warning, but not a hold on the others next door.

### The keys
- Nobody is picked at the start, after `a` or `c`, or once the picked guest leaves the board. The list then shows from its top, and only an arrow picks, starting there. After that the pick follows its guest, and Home, End, the page keys and the mouse move it too. Pages 2 and 3 start at their first row, and their selection keeps its position if the plan changes.
- A key is refused if it makes no sense for its room, or if its line would be skipped, or overridden at once by one that's dated later. But `w` and `o` are logged even if she's not on a break or has gone. `a` is also refused if the left-over rooms, or the guests who lose their rooms, wouldn't be as suggested.
- If the log has an inspection of a room whose time hasn't come, `f` is dated to follow it. So is `c`, for such a `vacated`, and `t`, for such a `departed`, `vacated` or start.
- `t` adds its 30 minutes to the room's due-out time, or to now if that's later or it has none. It goes by the log as it is just then, so it adds to what another desk has given.
- `u` only undoes what was keyed in since this board started, last line first. It's refused if that line no longer counts, or if somebody else has since logged the same thing for the same minute.
- If the disk fails during a write, the board says that it wasn't done, but all or part of the line may be in the log.
