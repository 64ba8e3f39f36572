# Notes

## Open questions
- The spec gives no file formats. The board reads a plan and a log as plain text. Does the hotel's own system export something that it should read instead?
- The log has no "finished cleaning". A cleaning is taken to end when its attendant starts another room, or when the room is inspected.
- "Equally early" is read from the guest's side: two rooms that are both ready by the time a guest comes are equally early.
- The spec doesn't say who goes first. Having a room at all comes before anybody's wait, and after that it's first come, first served.
- Rooms whose guests stay on aren't in the plan. Time spent on them only shows as a slower pace. Should the lists hold them?

## Rules that must always hold
1. No room is promised to two parties, or promised once somebody has checked in to it.
2. Guests only get rooms that have what they need. A family that needs connecting rooms gets two with a door between them, and waits for both.
3. A room is never shown as ready before it has passed inspection.
4. A flexible guest never takes the only room that suits another if an equally early alternative exists.
5. A suggested change shortens the wait by as much as it says, and drops no room from the lists.
6. The longest waits are at the top, and no expected guest is missing from the board.
7. What the board says it has recorded is in the log, and it never removes anything from the log.
