# Chapter pagination work dispatcher

A TCP coordinator that hands a book's chapters to typesetting workers until its page references
settle. So far, it only takes books in.
