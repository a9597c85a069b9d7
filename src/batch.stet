// A supplier's delivery of typed rows.

pub type Name = Text where 1 <= it.size <= 200, it == it.trim()

pub data Batch { supplier: Text, name: Name, uploaded_at: Moment }
