// A supplier's delivery of typed rows. The rows themselves are in a table of their own.
import ./row { Name, RowCount }

pub data Batch { supplier: Text, name: Name, uploaded_at: Moment, row_count: RowCount }
