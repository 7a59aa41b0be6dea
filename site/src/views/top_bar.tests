import test_tabs
import ../page_helpers { download_notes, open_at_bridge }

test "the notes can be handed on, with her own distances" with test_tabs {
  tab = open_at_bridge()
  expect download_notes(tab).lines()[..3] == [
    "# Over the hill",
    "0.0 km Low village, 1000 m, level, village, water, shelter",
    "12.0 km Bridge, 1400 m, up, bridge",
  ]
}
