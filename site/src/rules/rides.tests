pub fn all_tired() -> Rides { Rides { carried: List.filled(manta_count, 720) } }
