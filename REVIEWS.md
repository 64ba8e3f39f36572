# Reviews

## 2027-01-08, at 2fd0ecf

I ran the built program on a terminal, live and in rehearsal, and found three bugs. None is in how `leaving` or `t` is carried out.

What I tried:
- Late checkouts on rooms that were occupied, started, failed, passed or let, and past midnight. Four boards pressed `t` three times each at once, and all 12 counted.
- 3,000 random hotels of up to 7 rooms, with shifts, breaks and late checkouts, against a separate model. Every time and wait agreed. A single move that would have helped was missed for 40 of 6,228 waits, and never one that gave a party a room.
- 120 sessions of random keys, on screens of many sizes, while bad lines were logged and the plan was cut short or replaced. None panicked.
- Spoiled lines, and files that were links, a pipe, a folder or a device.
- Up to 400 rooms and 100 families. Speed is as README.md says, unless nearly every room connects to both neighbours and half or more are wanted by families. Then `t` took 1 s at 150 rooms and 5 s at 400.

Below, the day is 2027-01-08, log lines have that date, the board is at 12:00, and `;` separates lines. "The hotel" is `room 101 out 11:00: king; room 102: twin; room 103: suite; attendant Maria: 101 102 103; guest 12:00 Smith: king; guest 12:00 Jones: twin; guest 12:00 Lee: suite`.

### Bugs, worst first

**1. A room that has failed or been let stays ready, and is let, if its number touches certain punctuation.**
- Input: the hotel, with `11:30 inspected 102; 11:40 failed 102—stain` (an em dash).
- Right: 102 is held, as it is for `failed 102 - stain`. Rule 3 in NOTES.md says that a room is never shown as ready if a line that can't be read has mentioned it since.
- Seen: page 2 shows 102 as ready for Jones, and `c` logs `checked-in 102 Jones`. The board warns of a skipped line, but holds nothing.
- 102 also stays ready after each of these in place of the second line:
  - `11:40 failed 102’s shower` and `11:40 failed “102”`, with curly quotes. A straight `'` holds it.
  - `11:40 leaving 102—2pm`.
  - `11:40 checked-in 102–103 Okafor`, with an en dash. A hyphen holds it.
  - `11:40 checked-in 102 Brown`, with a no-break space (U+00A0) before the name.
  - `11:40,failed,102`, and the whole line `2027-01-08,11:40,failed,102`, which are plain ASCII.
- So one room can go to two parties. With 101 and 102 both ready and connected, and `11:40 checked-in 101–102 Brown`, `c` checked a family in to 101+102.

**2. A flexible guest takes half of a family's only pair, though there's an equally early alternative.**
- Plan: `room 101: king; room 102: twin; room 103: king view; room 104: twin view; connect 101 102; attendant Maria: 102; shift Maria: 08:00 to 14:00; guest 12:00 Smith: king; guest 15:00 Jones: view; guest 15:00 Okafor family: king + twin`.
- Log: `11:00 inspected 101; 11:00 inspected 103; 11:00 inspected 104; 11:50 leaving 102 at 13:45`. That leaves 102 over.
- Right: Smith has 103 and Jones 104, both with no wait, as they did before the last line. SPEC.md and rule 4 say that a flexible guest never takes the only room that suits another if an equally early alternative exists. The board does keep 101 free here if Jones isn't in the plan.
- Seen: Smith is promised 101 and Jones 103, while 104 is ready and promised to nobody. `c` checks Smith in to 101, with no warning. After `12:00 off Maria at 14:30` the family still has "no room". Without that check-in it gets 101+102 with no wait.

**3. Page 4's list of held rooms is cut off.**
- Input: rooms 101 to 110, all inspected at 11:00, and then `11:30 failed 101 102 103 104 105 106 107 108 109 110`, on a screen of 80 columns.
- Right: all ten are listed. NOTES.md says "Page 4 lists every held room".
- Seen: the list ends `105 106 1…`. The harm is small, since page 2 marks each one.

### For the owner to decide

I saw each of these. The first seven are gaps that README.md or NOTES.md names.

1. **Should a check-in to a room whose late guest is still there bring a warning?** In the hotel, `11:50 leaving 101 at 14:00; 11:55 checked-in 101 Smith` brings none, and the late checkout is gone from the board. NOTES.md says that last night's guest doesn't count, but here the log has just said that they're in the room.
2. **Should a `leaving` line that's dated in the future bring a warning?** `14:00 leaving 101 at 11:50`, with its times swapped, brings none, and 101 is promised for 13:10. If 101 is then logged as departed, started and inspected by 12:45, it's still "occupied" at 13:00, and `d` is refused. `t` can write such a line itself: after a `departed 101` with tomorrow's date, it dates its own line tomorrow too.
3. **Should the room next to a family's only one be held if it passes later?** With `11:40 checked-in 101 Okafor family` and then `11:50 inspected 102`, 102 is ready for Jones, though the family may have its key. The check-in is warned of.
4. **Is a warning enough for a mistyped room?** After `checked-in 130 Jones`, any ready room may be the one that Jones is in, and none is held.
5. **Is the smaller search acceptable from 256 rooms?** Take `room 101 out 13:50: king; room 102: twin; room 103 out 13:50: twin; room 104: twin view; room 105: king; connect 101 102; connect 101 104; connect 102 103; connect 103 105; attendant Ann: 101 104 103; shift Ann: 08:00 to 15:00; attendant Bo: 105 102; guest 12:50 A: any + any; guest 13:30 B: twin + any; guest 13:40 C: king`. With 250 more rooms, all on no list, C has 105 and no wait. With 251, C has "no room". Such misses came in 7 of 2,000 random tangles of doors, and in none of 1,200 where the doors ran along a corridor.
6. **Should a guest who needs two left-over rooms fitted in get a suggestion?** With two left-over kings, two guests for them and an idle attendant, the second guest's line says "found no change in cleaning order that helps".
7. **Should `leaving` work on a room that's checked in?** This is NOTES.md's open question. The line is skipped with a warning, and `t` is refused.
8. **Should a log that gets shorter bring a warning?** If it's replaced while in use by a copy without `checked-in 102 Brown`, as an editor's save could do, 102 is ready for Jones again and nothing is said.
9. **Should a due-out time that's long past be questioned?** `11:50 leaving 101 at 2:00`, meant as 2 pm, is read as 02:00, and 101 is promised for 13:10.
10. **Should page 2's selection follow its room?** With 102 selected, adding a room at the top of the plan moves the selection to 101, and `t` then acts on 101.
11. **Should a `#` within a plan's line be refused?** `room 101: king # not accessible` is promised to a guest who needs `accessible`.
