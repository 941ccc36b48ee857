# Lesson Makeup Credit Ledger

Grants a makeup credit for each music lesson that's cancelled a day ahead, and pays each makeup from
the credit that expires first.
