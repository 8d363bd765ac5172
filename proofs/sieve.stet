// Why no link is lost between turns, and why an empty queue leaves no patch that can change.

part of sieve
