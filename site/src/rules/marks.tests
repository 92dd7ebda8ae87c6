test "the second side's mark rises from 50 to 100 at half golden, and falls after golden" {
  for hundredths in 0..=300 {
    browning = F32(hundredths) / 100
    expect mark_for(browning, :second)
      == if hundredths <= 100 { min(50 + hundredths, 100) } else { mark_for(browning, :first) }
  }
}
