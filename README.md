# Ringing the Changes

A bell tower puzzle for the terminal. SPEC.md describes it.
