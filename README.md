# tiesheet

A Stet package that watches a pallet being stacked, and fires your actions when it needs a tie sheet.
