# Notes

## Open questions

- **Is the timetable the same every week?** It's taken to be, in East Africa Time on the 24-hour
  clock (08:00 is "two in the morning" by the Ethiopian count). For an exam week or a holiday, an
  administrator replaces the room's timetable, and later puts it back.
- **Should a machine that returns after its job has moved be allowed to upload?** It isn't, even if
  it's ahead of the new machine. Its extra work is reported as lost.
- **Whose job goes first?** The oldest that the machine can run. Researchers don't take turns.

## Rules that must always hold

1. No run is planned into a scheduled class.
2. My job moves only when restarting from its uploaded progress is expected to finish sooner than
   waiting for its machine.
3. My uploaded progress never goes backward.
4. Each unit of my job counts once toward its completion, however many machines worked on it.
5. When work is lost, I'm told how much.
6. Only the machine that has my job can change its progress, and no other researcher can see it.
