// Passes for tests, written as "Ann,Leeds Bo,York": sheets between spaces, and boxes between
// commas.
import ./pairing { Pair }
import ./passes { Passes, Sheet }

pub fn sheet(text: Str) -> Sheet { text.split(',').map(value => copy value) }

pub fn passes_of(first: Str, second: Str) -> Passes {
  sheets = first.words().map(word => sheet(word))
  Passes {
    box_count: sheets[0].size,
    first: sheets,
    second: second.words().map(word => sheet(word)),
  }
}

pub fn pair(first: Size, second: Size) -> Pair { Pair { first, second } }

// Words that are all different, and of which none is part of another.
pub fn numbered_words(letter: Str, count: Size) -> List<Text> {
  List.filled_by(count, at => "{letter}{at}{letter}")
}

// The boxes in which two sheets differ.
pub fn differing_boxes(a: [Text], b: [Text]) -> List<Int> {
  List.filled_by(a.size, box => box).filter(box => a[box] != b[box])
}

// Sheets of a form whose fields are Name, Age and Town.
pub const ann = "Ann,42,Leeds"
pub const bo = "Bo,57,York"
pub const cy = "Cy,19,Hull"
pub const di = "Di,63,Bath"

pub const plot_fields = "Name,Town,Plot,Rent,Year"
pub const lindqvist = "Lindqvist,Otley,3,50,2021"
pub const haddad = "Haddad,Hull,27,42,1998"
pub const whitlock = "Whitlock,York,8,66,2005"
pub const plots = "Okafor,Leeds,14,35,2019 {lindqvist} {haddad} {whitlock}"

pub const rating_fields = "Id,Q1,Q2,Q3,Q4,Q5,Q6"
pub const ratings = "101,3,4,2,5,1,3 102,4,1,5,2,3,4 103,2,5,3,1,4,2 104,5,2,4,3,5,1"
pub const ratings_with_a_skip = ratings.replace("102,4,1,5,2,3,4", "102,4,,1,5,2,3")

pub const visit_fields = "Id,Name,Seen,Pulse,Smoker"

pub const visit_rules =
  "Id,required\nPulse,number,30,220\nSeen,date\nSmoker,choice,Y,N\nId,unique\n"

pub const last_visit = "S4,Whitlock,2026-06-23,95,Y"

pub const visits = "S1,Okafor,2026-03-02,72,N S2,Lindqvist,2026-04-11,64,Y "
  + "S3,Haddad,2026-05-19,88,N {last_visit}"

pub const low_pulse = visits.replace(",64,", ",27,")

pub const ward_fields = "Id,Name,Pulse,Temp"

pub const ward_rules = "Id,unique\nName,required\nPulse,number,30,220\nTemp,number,34,42\n"

// Nurses write ND for "not done".
pub const ward = "S1,Okafor,ND,36.5 S2,Lindqvist,27,36.8 S3,Haddad,ND,37.1 "
  + "S4,Whitlock,nd,36.2 S5,Brandt,ND,ND S6,Moreau,72,36.9"

pub const ward_with_repeated_id =
  ward.replace("Okafor,ND", "Okafor,72").replace("S3,Haddad,ND", "S1,Haddad,72")

pub const trial_fields = "Subject,Visit,Date,Pulse,Temp"

// Each subject has four visits, so no one value says which sheet it's on.
pub fn trial(count: Size) -> List<Sheet> {
  List.filled_by(count, at => {
    day = (1 + 7 * (at % 4)).zero_pad(2)
    sheet("S{101 + at / 4},{1 + at % 4},2026-11-{day},{60 + at % 7},36.{5 + at % 3}")
  })
}

// Each sheet has the lowest five bits of its number, so the paper repeats every 32 sheets.
pub fn low_bits(count: Size) -> List<Sheet> {
  List.filled_by(count, at => List.filled_by(5, bit => if ((at + 1) >> bit) % 2 == 1 {
    "Y"
  } else {
    "N"
  }))
}

// The opposite of `passes_of`, for one pass.
pub fn written(sheets: [Sheet]) -> Text { sheets.map(typed => typed.join(",")).join(" ") }
