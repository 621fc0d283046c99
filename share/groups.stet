// The three groups that a panel is drawn from, and how many seats each gets.

pub table Group | label: Str | plural: Str | one: Str {
  student       | "Student"  | "Students"  | "student"
  teacher       | "Teacher"  | "Teachers"  | "teacher"
  staff         | "Staff"    | "Staff"     | "staff member"
}

pub type SeatCount = Int where 0 <= it <= 12, "Choose a number from 0 to 12."

pub data Seats { students: SeatCount, teachers: SeatCount, staff: SeatCount }

pub fn Seats.for_group(self, group: Group) -> SeatCount {
  // The code and the rules both call this, so only a claim of its own would notice a mix-up.
  claim if group is :student { result == @students }
  claim if group is :teacher { result == @teachers }
  claim if group is :staff { result == @staff }

  match group {
    :student => @students
    :teacher => @teachers
    :staff => @staff
  }
}

pub fn Seats.total(self) -> Int { @students + @teachers + @staff }
