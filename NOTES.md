# Notes

## Open questions
None.

## Rules that must always hold
1. No room is promised to two parties. A room that's checked in is promised to nobody until it's vacated.
2. Guests only get rooms that have what they need. A family that needs connecting rooms gets two with a door between them, and waits for both.
3. A room is never shown as ready before it has passed inspection, or if a line that can't be read has mentioned it since.
4. A flexible guest never takes the only room that suits another if an equally early alternative exists.
5. A suggested change shortens the wait by as much as it says, and drops no room from the lists.
6. The longest waits are at the top, and no expected guest is missing from the board.
7. What the board says it has recorded is in the log, and it never removes anything from the log.
8. A key never acts on a guest who wasn't picked.
9. A check-in to an unknown room, to half of a family's pair or to somebody else's room always brings a warning.
10. Apart from the room in hand, no promise counts on an attendant working during a break or outside her shift.
11. A change suggested for one guest never turns an earlier guest's wait into "no room".
12. While a guest is in a room, the board never counts on cleaning it before the time that they last gave.
13. Page 4 lists every held room.

## Other rules
- "Equally early" is from the guest's side: two rooms that are both ready by the time a guest comes are equally early.
- The only room that suits a guest, or half of a family's only pair, is kept free even while that party can't have it, however many others have to change rooms, so long as nobody waits longer. It isn't kept free by giving away another such room.
- Having a room at all comes before anybody's wait. After that, guests in the lobby are served first, in the order that they came, and then the rest by expected time. A tie goes to the one listed first.
- A wait counts from now or the expected time, whichever is later. A late guest keeps their place until they check in or are taken off the plan.
- A promise may move to another room until check-in.
- A party needs one room or two that connect. A larger group is entered as several parties.
- Rooms whose guests stay on aren't in the plan. Time spent on them only shows as a slower pace.
- A cleaning ends when its attendant starts another room, or when the room is inspected.
- A pace is the median of today's timings. The plan's figure counts as one timing for the hotel, and the hotel's pace as one for each attendant. A line that's dated later than now gives no timing.
- Minutes on a break don't count in a timing, and if none remain there's no timing. That goes by the breaks as they now stand, so a later `break` can change an earlier timing.
- An attendant cleans only within her shift, or all day if she has none. A cleaning pauses for a break. She takes the first room on her list that's empty by the time that she's free and at work.
- She begins a room only if she'd finish cleaning it by the end of her shift. Otherwise it's left over, and she tries the next. A left-over room stays on her list, has no time and is promised to nobody.
- The room in hand is always finished, even after her shift. If it's overdue it ends in a minute, even during a break. Inspections take no account of shifts or breaks.
- A shift or a break includes its first minute and not its last, so two breaks may touch. A planned break may lie outside the shift, and still pauses the room in hand.
- `break` replaces the planned break that starts nearest, up to 60 minutes either way, and lasts as long, even if that one is over or was cut short. A tie goes to the earlier, and each is replaced once. With none to replace it lasts 15 minutes. It's skipped during a logged break.
- `back`, or starting a room, ends every break that she's on. A start also begins her shift if that's still to come, but never moves its end.
- The latest `off` sets the end of her shift, even to before it begins. Its time counts from the plan's day, whatever the line's date, so one after midnight needs `+1`.
- Page 3 starts with its first attendant selected. `w` and `o` are logged even if she's not on a break or has gone.
- `leaving` makes a room occupied and due out at its time, as if the plan had said so. For a room that's checked in, it's skipped and `t` is refused. That time counts from the plan's day, and may be past. The latest such line counts, until a `departed`, a `vacated`, a start or a check-in.
- `leaving` drops a cleaning that's under way, which gives no timing and frees its attendant. Finished timings still count. The room needs a whole cleaning, even if it had failed inspection.
- After `leaving`, a room on a list keeps its place. Any other goes last on the list of the attendant that page 2 names for it, or else of whoever has it in the plan, or else on no list.
- `t` logs `leaving` for 30 minutes after the room is due out, or after now if that's later or it has no such time. It goes by the log as it is when the line is written, so it adds to what another desk has just given.
- An occupied room is assumed to stay so for at least 10 more minutes. An overdue cleaning or inspection is assumed to end in a minute.
- A room that's on nobody's list, and hasn't been started or inspected, is promised to nobody. A suggestion may give it to an attendant.
- A room that fails inspection goes to the top of its attendant's list, at half the usual time. One that fails after passing is on no list.
- An empty room can be inspected without being cleaned, as when it was clean overnight. An occupied one can't.
- A cleaning start implies a departure. A `departed` or a `vacated` that's logged after an inspection makes the room dirty again.
- A check-in in the log is believed, even for a walk-in or a room that wasn't ready. If it names a room that isn't in the plan, or no guest, the rest of it counts and the board asks for it to be corrected. The `+` between its rooms may have spaces around it.
- Of the changes that it finds for a wait, the board suggests the one with the least waiting for everybody, and of two with the same waits the one that leaves fewer rooms over. It may delay others, leave later guests with no room or make other rooms left over, and says how many of each. Rooms that were already left over aren't counted.
- A suggestion moves a room only to somebody who would finish it, even within her own list.
- A log that's missing at the start is an empty one, and the first key creates it. The board won't start if the log is the plan's own file.
- If the disk fails during a write, the board says that it wasn't done, but all or part of the line may be in the log.
- A plan with a mistake stops the board from starting. If a file goes bad later, the board keeps its last good copy and warns that it's out of date.
- A log line is skipped, with a warning, if it's unreadable, impossible, unfinished, from before the plan's day, or over 5 minutes ahead of the clock. One that's less far ahead moves the board's clock up to it. A check-in, a failed inspection, a `leaving` or a hold counts at once, however far ahead it's dated.
- A remark after a failure, or an attendant who isn't in the plan, makes a line unreadable.
- A ready room is held if its number is in a line that's unreadable or unfinished, or in a walk-in's name, as in `checked-in 101 102 Smith`. It's promised to nobody until the line is corrected or the room is inspected again.
- A line that's unreadable or unfinished counts at its own time, if it has a usable one, and also after the inspections above it of the rooms that it mentions. Other rooms' inspections don't move it.
- A room is somebody else's if anybody has checked in to it under another name, or none, since it was last vacated. Last night's guest doesn't count, even if they aren't logged out yet. A line counts once among the check-ins to correct, and page 4 gives all that's wrong with it.
- A family's rooms are counted at each of its check-ins, without any that have been vacated. If it has just one, the ready rooms that connect to that one are held. One that isn't ready yet is promised as usual. One that's held stays so even if the family then gets another.
- A key is refused if its line would be skipped, as it would before the plan's day, or overridden at once by a line that's dated later. `a` is refused if the waits, the left-over rooms or the guests who lose their rooms wouldn't be as suggested, as when the log or the minute has just changed.
- If the log has an inspection of a room whose time hasn't come, `f` is dated to follow it. So is `c`, for such a `vacated`, and `t`, for such a `departed`, `vacated` or start.
- With nobody picked, the list shows from its top, and only an arrow picks, starting at the top row. After that Home, End, the page keys and the mouse move the pick too.
- `u` only undoes what was keyed in since this board started. It's refused if that line no longer counts, or if somebody else has since logged the same thing for the same minute.
