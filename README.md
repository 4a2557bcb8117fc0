# playorder

Will the chapters play in order? `playorder` surveys audiobook folders, and shows where cheap
players would scramble the story. SPEC.md has the brief, and NOTES.md the rules.
