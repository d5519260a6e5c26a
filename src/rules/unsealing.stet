// The rules judge every family's rows. The claim in main.stet keeps other code from calling this.
import server/private_rows { Private }

pub fn unsealed<T: Copy + Owned>(stored: Private<T>) -> T {
  stored.read(private_rows.read_as(stored.owner)) else panic("its owner can read it")
}
