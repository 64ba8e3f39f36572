# Reviews

Bugs 1 to 5 below have since been mended, and so has the case in question 5. The owner has decided that the other questions stand as built.

## 2027-01-08, at 2fd0ecf

I ran the built program on a terminal, live and in rehearsal, and found three bugs. None is in how `leaving` or `t` is carried out.

What I tried:
- Late checkouts on rooms that were occupied, started, failed, passed or let, and past midnight. Four boards pressed `t` three times each at once, and all 12 counted.
- 3,000 random hotels of up to 7 rooms, with shifts, breaks and late checkouts, against a separate model. Every time and wait agreed. A single move that would have helped was missed for 40 of 6,228 waits, and never one that gave a party a room.
- 120 sessions of random keys, on screens of many sizes, while bad lines were logged and the plan was cut short or replaced. None panicked.
- Spoiled lines, and files that were links, a pipe, a folder or a device.
- Up to 400 rooms and 100 families. Speed is as README.md says, unless nearly every room connects to both neighbours and half or more are wanted by families. Then `t` took 1 s at 150 rooms and 5 s at 400.

Below, the day is 2027-01-08, log lines have that date, the board is at 12:00, and `;` separates lines. "The hotel" is `room 101 out 11:00: king; room 102: twin; room 103: suite; attendant Maria: 101 102 103; guest 12:00 Smith: king; guest 12:00 Jones: twin; guest 12:00 Lee: suite`.

### Bugs, worst first

**1. A room that has failed or been let stays ready, and is let, if its number touches certain punctuation.**
- Input: the hotel, with `11:30 inspected 102; 11:40 failed 102—stain` (an em dash).
- Right: 102 is held, as it is for `failed 102 - stain`. Rule 3 in NOTES.md says that a room is never shown as ready if a line that can't be read has mentioned it since.
- Seen: page 2 shows 102 as ready for Jones, and `c` logs `checked-in 102 Jones`. The board warns of a skipped line, but holds nothing.
- 102 also stays ready after each of these in place of the second line:
  - `11:40 failed 102’s shower` and `11:40 failed “102”`, with curly quotes. A straight `'` holds it.
  - `11:40 leaving 102—2pm`.
  - `11:40 checked-in 102–103 Okafor`, with an en dash. A hyphen holds it.
  - `11:40 checked-in 102 Brown`, with a no-break space (U+00A0) before the name.
  - `11:40,failed,102`, and the whole line `2027-01-08,11:40,failed,102`, which are plain ASCII.
- So one room can go to two parties. With 101 and 102 both ready and connected, and `11:40 checked-in 101–102 Brown`, `c` checked a family in to 101+102.

**2. A flexible guest takes half of a family's only pair, though there's an equally early alternative.**
- Plan: `room 101: king; room 102: twin; room 103: king view; room 104: twin view; connect 101 102; attendant Maria: 102; shift Maria: 08:00 to 14:00; guest 12:00 Smith: king; guest 15:00 Jones: view; guest 15:00 Okafor family: king + twin`.
- Log: `11:00 inspected 101; 11:00 inspected 103; 11:00 inspected 104; 11:50 leaving 102 at 13:45`. That leaves 102 over.
- Right: Smith has 103 and Jones 104, both with no wait, as they did before the last line. SPEC.md and rule 4 say that a flexible guest never takes the only room that suits another if an equally early alternative exists. The board does keep 101 free here if Jones isn't in the plan.
- Seen: Smith is promised 101 and Jones 103, while 104 is ready and promised to nobody. `c` checks Smith in to 101, with no warning. After `12:00 off Maria at 14:30` the family still has "no room". Without that check-in it gets 101+102 with no wait.

**3. Page 4's list of held rooms is cut off.**
- Input: rooms 101 to 110, all inspected at 11:00, and then `11:30 failed 101 102 103 104 105 106 107 108 109 110`, on a screen of 80 columns.
- Right: all ten are listed. NOTES.md says "Page 4 lists every held room".
- Seen: the list ends `105 106 1…`. The harm is small, since page 2 marks each one.

### For the owner to decide

I saw each of these. The first seven are gaps that README.md or NOTES.md names.

1. **Should a check-in to a room whose late guest is still there bring a warning?** In the hotel, `11:50 leaving 101 at 14:00; 11:55 checked-in 101 Smith` brings none, and the late checkout is gone from the board. NOTES.md says that last night's guest doesn't count, but here the log has just said that they're in the room.
2. **Should a `leaving` line that's dated in the future bring a warning?** `14:00 leaving 101 at 11:50`, with its times swapped, brings none, and 101 is promised for 13:10. If 101 is then logged as departed, started and inspected by 12:45, it's still "occupied" at 13:00, and `d` is refused. `t` can write such a line itself: after a `departed 101` with tomorrow's date, it dates its own line tomorrow too.
3. **Should the room next to a family's only one be held if it passes later?** With `11:40 checked-in 101 Okafor family` and then `11:50 inspected 102`, 102 is ready for Jones, though the family may have its key. The check-in is warned of.
4. **Is a warning enough for a mistyped room?** After `checked-in 130 Jones`, any ready room may be the one that Jones is in, and none is held.
5. **Is the smaller search acceptable from 256 rooms?** Take `room 101 out 13:50: king; room 102: twin; room 103 out 13:50: twin; room 104: twin view; room 105: king; connect 101 102; connect 101 104; connect 102 103; connect 103 105; attendant Ann: 101 104 103; shift Ann: 08:00 to 15:00; attendant Bo: 105 102; guest 12:50 A: any + any; guest 13:30 B: twin + any; guest 13:40 C: king`. With 250 more rooms, all on no list, C has 105 and no wait. With 251, C has "no room". Such misses came in 7 of 2,000 random tangles of doors, and in none of 1,200 where the doors ran along a corridor.
6. **Should a guest who needs two left-over rooms fitted in get a suggestion?** With two left-over kings, two guests for them and an idle attendant, the second guest's line says "found no change in cleaning order that helps".
7. **Should `leaving` work on a room that's checked in?** This is NOTES.md's open question. The line is skipped with a warning, and `t` is refused.
8. **Should a log that gets shorter bring a warning?** If it's replaced while in use by a copy without `checked-in 102 Brown`, as an editor's save could do, 102 is ready for Jones again and nothing is said.
9. **Should a due-out time that's long past be questioned?** `11:50 leaving 101 at 2:00`, meant as 2 pm, is read as 02:00, and 101 is promised for 13:10.
10. **Should page 2's selection follow its room?** With 102 selected, adding a room at the top of the plan moves the selection to 101, and `t` then acts on 101.
11. **Should a `#` within a plan's line be refused?** `room 101: king # not accessible` is promised to a guest who needs `accessible`.

## 2027-01-08, second review, at e532a90

I ran the built program on a terminal, live and in rehearsal, and found two more bugs. The code hasn't changed since the review above, so its bugs stand. Bugs and questions are numbered on from there, and cases are written the same way.

What I tried:
- 2,760 full or nearly full hotels of 20 to 400 rooms, each built from a known answer in which nobody waits. That found bug 4.
- Every single move, against the suggestions for 2,704 waits in hotels of 24 to 80 rooms, with shifts. A move that helps was missed for 38 of them, or 3% in the worst batch, and never one that gave a party a room.
- Keys in a burst, pasted text, unusual keys, a hang-up, time zones, and a log that another program has locked. All behaved.
- Logs with 12-hour times, lines out of order, a byte order mark, CRLF, escape codes, the same day twice, and a year of earlier days at the top.

### Bugs, worst first

**4. A guest is told "no room", or made to wait, when there's a room for everybody. It happens in a hotel of 10 rooms, where no room has more than one door.**
- Rooms: `room 101: king; room 102: king; room 103: king; room 104: twin; room 105: twin; room 106: twin; room 107: king; room 108: twin; room 109: twin; room 110: twin; connect 101 102; connect 103 104; connect 105 106; connect 107 108; connect 109 110`. The log has all ten inspected at 11:00.
- Guests: `guest 13:00 A: any + any; guest 14:00 B: king; guest 15:00 C: any + any; guest 16:00 D: any + any; guest 17:00 E: any + any; guest 18:00 F: king`.
- Right: nobody waits. B and F have 101 and 102, and the four families have the other four pairs. NOTES.md says that having a room at all comes before anybody's wait. The board finds this answer itself once `11:50 checked-in 101 B` is logged.
- Seen: F has "no room", while 104 is ready and promised to nobody. A, who would take any pair, is promised 101+102. `c` checks A in there with no warning, and then the hotel really is a room short.
- Two families are enough from 128 rooms. Take `room 101: king; room 102: king; room 103: twin; room 104: king; room 105: king; room 106: twin; connect 101 102; connect 103 104; connect 105 106; guest 13:00 A: any + any; guest 14:00 B: king; guest 15:00 C: any + any; guest 16:00 D: king`, with all six inspected. With 121 more rooms, all checked in, nobody waits. With 122, D has "no room".
- Needless waits are common on a tight day. I built sold-out hotels with about a quarter of their rooms in pairs, half of those pairs wanted by families, and each guest due up to 20 minutes after their own room would be ready. Of 60 at each size, the board showed a wait in 1 at 40 rooms, 6 at 80, 35 at 150 and 58 at 400. With every room ready already, none of 840 similar hotels went wrong.
- This goes well beyond question 5 and README.md, which put such misses "from 256 rooms", "mostly where a room has several doors".

**5. A room that has failed or been let stays ready, and is let, if the line's time is written as `1:05 PM`.**
- Input: the hotel, with `12:30 inspected 102; 1:05 PM failed 102`, and the board at 13:10 or later.
- Right: 102 is held, as it is for `1:05pm failed 102`. The line can't be read, and both its place and its time are after the inspection. Rule 3 in NOTES.md says that a room is never shown as ready if such a line has mentioned it since.
- Seen: the board warns of a skipped line, but 102 is ready for Jones, and `c` logs `checked-in 102 Jones`.
- The same happens after `1:05 pm checked-in 102 Brown`, so one room goes to two parties, and after `1:05 PM leaving 102 at 16:00`.

### For the owner to decide

I saw each of these. Most follow from a rule in README.md or NOTES.md.

12. **Should a failure that's dated before the inspection above it bring a warning?** After `12:30 inspected 102; 1:05 failed 102`, meant as 1 pm, 102 is ready and nothing is said. It's the same after `11:42 inspected 102; 11:40 failed 102`, as from a slow clock.
13. **Should an inspection clear an unreadable check-in?** After `11:10 started 102; 11:40 Checked-in 102 Brown; 11:45 inspected 102`, with a capital C, 102 is ready for Jones. The line is warned of, but only rooms that are already ready are held.
14. **Should a family's check-in be questioned if its rooms don't connect, or its name is shortened?** Where the Okafor family's only pair is 101 and 102, neither `checked-in 101+103 Okafor family` nor `checked-in 101 Okafor` brings a warning. Both leave 102 ready for somebody else.
15. **Should a room in hand still be promised once its attendant has gone?** After `11:55 started 102; 11:56 off Maria`, Jones is still told 11 minutes at 15:00. With an idle Bo in the plan there's no suggestion, `moved 102 to Bo` is skipped and `s` is refused.
16. **Should a guest come back on the board if their only room is vacated?** After `11:40 checked-in 102 Jones; 11:45 vacated 102`, as when they refuse the room, Jones isn't on the board and is promised nothing.
17. **Should an `undo` that matches no line hold the room?** After `11:30 inspected 102` and an undo of it that says 11:31, the undo is warned of and 102 stays ready.
18. **Should the board suggest waiting a few minutes for a room?** With `room 101 out 12:10: king; room 102: twin; attendant Maria: 101 102; guest 12:00 Smith: king`, Maria does 102 first, which nobody needs. Smith waits 70 minutes with no suggestion, and would wait 50 if she held on for 101.
19. **Should `u` get past a line that no longer counts?** If another program has undone this board's last line, every `u` is refused, so the lines before it can't be undone by key.
20. **Should a missing log bring a warning?** A mistyped name for it gives a board on which nothing has happened today, and page 1 doesn't say so.
