import ./playing

test "the liabilities are the ministers whose copies would complete a proof" (seed: u32) {
  set_time_limit(120s)
  for reign in playing.careful_positions(seed) {
    dangerous = reign.jaw.cabinet().filter(minister => reign.acts.any(act => {
      act.outcome is :disaster | :exposed | :confessed
        and act.copiers.has(minister)
        and (act.is_written or act.evidence(reign.chronicle.events) == 1)
    }))

    expect liabilities(reign) == dangerous and liabilities(reign.as_told()) == dangerous
  }
}
