// Lets a rule look inside any manual's row. A claim in main.stet keeps other code from using this.
import server/private_rows { Private }

pub fn inside<T: Copy>(row: Private<T>?) -> T? {
  stored = try row
  copy try stored.read(private_rows.read_as(stored.owner))
}
