center height 100
lane out 4 at -2%
if cut {
  slope up at 1h:1v
} else as fill {
  slope down at 2h:1v
}
