/* Two lines to a grade, so that a buyer's prices fit on a phone together. */
.facts { display: flex; flex-wrap: wrap; align-items: baseline; column-gap: .6rem }

/* So that going to the list doesn't leave its heading under the top bar. */
.grades { scroll-margin-top: 3.75rem }
