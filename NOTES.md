# Notes

## Open questions
- **The spec invents the three files but doesn't give their layout,** so this project does. The promises below depend on the mail server writing them in the agreed order.
- **May a repair write anything but the index?** It adds a record to the end of the store when the store alone wouldn't tell the numbering. Otherwise a raised generation would live only in the index, and losing that later could bring old numbers back.
- **What is "the intact part" of a journal that's damaged in the middle?** It's taken to be every record that passes its checksums, including those after the damage, since that keeps the most deletions.

## Rules that must always hold
1. Within one generation, a message number never comes to mean a different message.
2. When the numbering can't be preserved the generation goes up, and it never goes down. When it can be, my client isn't made to download everything again.
3. A deletion in the intact part of the journal stays in force.
4. My labels keep their names, whichever bits they're stored in.
5. Every intact message that I haven't deleted is in the fresh index.
6. A repair never destroys a stored message or a journal record, and one that's interrupted can be run again.
