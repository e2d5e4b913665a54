# Notes

## Open questions
- **What is a number range, and for how long does its allowance last?** The spec doesn't say. Here a
  range is the numbers that share their first digits, and its allowance covers any stretch of time of
  a set length, so that it can't be spent twice around midnight. Both are settings.
- **Do carriers charge for a message that fails?** Here they do: a message is counted when it's
  ordered, and nothing is refunded.

## Rules that must always hold
1. Asking for another code never stops one that hasn't expired from working.
2. Nobody gets their wrong guesses back, by resending or by changing the number.
3. Once I change my number, no code that went to the old one works, even if I change it back.
4. A signup never costs more than its allowance.
5. A number range never costs more than its allowance, in any window of time.
6. When my countdown ends I can have a code, unless something else has happened in the meantime.
