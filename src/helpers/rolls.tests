// The rolls that tests load, and how an admin loads one.
import calls { ExportCall, Seen }
import server/scenarios { TestClient }
import ../roll { Changes, RollUpload }
import ./accounts { signed_in }
import ./campus { added_building }

pub const roll_a = """
  Name,Group,Email,Buildings
  "Lee, Ann",Student,Ann@Example.com,library; Pool
  Bo,student,bo@example.com,Library
  Cy,teacher,cy@example.com,Library
  Di,staff,di@example.com,Library
  Ed,student,ed@example.com,Pool
  Flo,teacher,flo@example.com,Library
  Gil,staff,gil@example.com,

  """

// Roll A without Bo, with Cy as staff, and with Hal.
pub const roll_b =
  roll_a.replace("Bo,student,bo@", "Hal,student,hal@").replace("Cy,teacher", "Cy,staff")

pub const bad_lines = """
  Bo,student,BO+2@example.com,Pool
  Hal,visitor,hal@example.com,Library
  Ivy,staff,ivy@example.com,Gym

  """

// Lists the Library and the Pool, and returns their ids.
pub fn two_buildings() -> (Text, Text) { (added_building("Library"), added_building("Pool")) }

pub fn upload(csv: Str) -> RollUpload {
  calls.Upload { client_file_name: "roll.csv", client_content_type: "text/csv", bytes: csv.bytes }
}

pub fn previewed(admin: TestClient, csv: Str) -> Changes {
  :ready(found) = admin.send(Server.roll.preview(upload(csv))) else panic("the roll was refused")
  found
}

pub fn loading(admin: TestClient, csv: Str) -> ExportCall<()> {
  Server.roll.load(upload(csv), Seen.of(previewed(admin, csv)))
}

pub fn load_roll(csv: Str) {
  admin = signed_in("admin")
  admin.send(loading(admin, csv))
}
