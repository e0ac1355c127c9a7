# Notes

## Open questions
- **How are the museum's numbers written?** SPEC.md doesn't say. The program takes dotted numbers with small letters for parts, as in 1985.12.3a or X984.7, at the start of a file's name.
- **Which object held a number on the day that it changed hands?** The program answers for the end of that day, and also names any object that held it earlier in the day.
- **Is there a catalog apart from the files?** None is mentioned, so the program knows an object only from a file or a correction. It can't tell when an object was acquired or left the museum.

## Rules that must always hold
1. No file is ever overwritten or lost.
2. A swap that's resumed, or asked for again, never swaps back.
3. An interrupted job can be finished or reversed, and then every file has its new name, or every file has its old one.
4. Parts follow their parent, unless a correction says otherwise.
5. Two objects never end up with one number.
6. A former number and a date lead to exactly the object that held that number then.
