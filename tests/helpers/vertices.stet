// A field that Columns can't hold, for the tests of `compact`.

// Its size isn't a power of two, and it has padding.
pub data Vertex { z: F64, charge: i8, is_primary: Bool, covariance: [F32; 3] }

pub fn vertex_at(row: Int) -> Vertex {
  Vertex {
    z: F64(row),
    charge: i8.wrap(row),
    is_primary: row % 3 == 0,
    covariance: [F32(row), 1.0, -F32(row)],
  }
}
