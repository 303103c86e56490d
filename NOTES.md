# Notes

## Open questions
- **Is a session safe to resume if the file has changed, but on other lines?** We say no. It's safe
  only if the file is, byte for byte, the text that the session started from. Nothing is merged.
- **Does a missing file equal an empty text?** We say no: there's no saved file, so the session is
  kept.

## Rules that must always hold
1. Once the editor has acknowledged my edit, I can get it back, in the order I made it, even after a
   kill or a power cut.
2. My document doesn't change until I save.
3. A session is thrown away without my asking only if its text is exactly what's in the saved file.
4. A plain save never overwrites changes that someone else made to the file.
5. A session that's open in another editor is left alone.
6. An edit changes only the lines that I named.
