# Notes

## Open questions
- **What is an expiry in a batch?** SPEC.md gives no lifetime for a credit, so each cancellation
  says when its credit would expire. From that minute the credit can't be spent, and printed
  balances count it as expired. An `expire` row writes off a student's overdue credits for good, and
  puts that in the log. It never takes a credit early.
- **Is a credit spent when the makeup is booked, or when it's taught?** We take the booking, so the
  makeup lesson itself may fall after the credit's expiry.
- **What do the minutes count from?** SPEC.md only says that they're whole. The program takes any
  number from 0 up and reads no clock, so the school has to count from one origin throughout.
- **What if a teacher's batch comes in a day late?** Its rows are judged by their own times, and
  decisions that are already in the log stand. A makeup that was refused has to be booked again.

## What must always hold
1. I get a credit if I cancel at least 1440 minutes ahead, and never otherwise.
2. My makeup is paid by my unexpired credit that expires first, or the older one in a tie.
3. None of my credits is spent at or after its expiry, or taken away before it.
4. My balance is my credits granted, minus those spent and those expired, and never below zero.
5. No lesson earns me two credits and no makeup costs me two, even if a batch is run again.
6. Every grant, refusal and spend is in the log with my name, the lesson and the reason, and stays
   there.
7. An evening's run is recorded whole or not at all, even in a crash or beside another run.
