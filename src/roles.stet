// What people may do. Each role includes the ones before it.
import json { Json }
import server/http

// `level` is the role as server/members stores it.
pub table Role | level: Int {
  researcher   | 0
  technician   | 1
  manager      | 2
  admin        | 3
}

pub Role is Json

// main.stet makes the managers the server's staff.
pub type Manager = http.Staff<Text>
