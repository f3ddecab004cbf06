# Notes

## Open questions about the spec
- **How long is a long word?** The spec's example lets "miss" through and catches "never", so the
  trap holds words of five letters or more.
- **Do capitals and punctuation count as part of a word?** They're taken not to. Each small line
  starts with a capital, and ends with a full stop, or a question mark if the large line did.

## Rules that must always hold
1. The small poem is exactly the short words of the large one, in their order.
2. The haul is every other word. None is lost, and none is made up.
3. Both poems are grammatical.
4. The large poem rhymes and scans.
5. The same name and seed bring back the same eel, whichever eels came before it.
6. The joke is on the eel. The families are skilled engineers, with no invented lore or language.
