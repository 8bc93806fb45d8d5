# Notes

## Open questions
SPEC.md is a brief. These are the choices that the owner is most likely to want otherwise.

- **Which delimited format?** CSV with RFC 4180's quotes, or any one-byte delimiter, with or
  without quotes.
- **Is a record that lacks a chosen column an error?** Yes. Passing it through would let a wrong
  delimiter publish a table that no filter had touched.
- **Does a filter that gives the right number of lines, but exits with an error, count?** No.

## Rules that must always hold
1. Fields that I didn't select come out byte for byte as they went in.
2. If a filter returns too many or too few lines, or fails, no table is published.
3. A filter that reads everything before answering never causes a deadlock.
4. Each answer lands in the field that its value came from, and never spills into another.
5. Whatever bytes a value has, the filter gets it as one line, and can give it back unharmed.
6. A filter that I declared to depend on the value alone gets each value once. Any other filter
   gets every value.
7. My output file is the old one or the whole new table, never a part.
