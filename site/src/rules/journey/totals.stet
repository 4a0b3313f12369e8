// The figures at the foot of the panel.
part of journey

pub fn Journey.finished_on(self, day: Date) -> Int { @finished.count((_, it) => it == day) }

pub fn Journey.days_played(self) -> Int { Set.of(@finished.values()).size }
