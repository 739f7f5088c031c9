.loss-bar {
  display: block;
  min-width: 3.2rem;
  padding-bottom: 3px;
  background: linear-gradient(to right, var(--alarm) var(--fill), var(--rule) 0) bottom / 100% 4px no-repeat;
  font-weight: 700;
  font-variant-numeric: tabular-nums;
}
