# Notes

## Open questions
- **Who is "someone" that decides?** Here it's the reservation's holder, or anyone who adds `--force`, as when the holder is on leave.
- **Must the program stop a save?** Here it doesn't. A reservation is an agreement that the program records and answers for, and it never changes a drawing or its permissions.

## Rules that must always hold
1. Two paths to the same drawing are never held by different people.
2. My reservation follows my drawing through links, renames and saves that replace the file.
3. A true copy of a reserved drawing is free to reserve.
4. When the evidence fits two files, both stay protected until someone decides.
5. My reservation never ends or changes hands unless someone asks for that, even if the drawing vanishes, the power fails or two of us run the command at once.
6. When a save splits two hard-linked names of my drawing apart, I'm warned.
7. The program never changes a drawing.
