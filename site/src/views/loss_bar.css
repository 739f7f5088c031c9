.loss-bar {
  --bar: var(--alarm);
  display: inline-block;
  width: 3.8rem;
  padding-bottom: 3px;
  background: linear-gradient(to right, var(--bar) var(--fill), var(--rule) 0) bottom / 100% 4px no-repeat;
  font-weight: 700;
  font-variant-numeric: tabular-nums;
}

.rival { --bar: var(--rival); }
