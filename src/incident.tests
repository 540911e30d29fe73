// The lab that the scenes about suspensions begin with. Ann trains Bo, who is qualified from
// February 3. Bo trains Cy, who is from the 11th, and Cy trains Di, who is from the 13th. Ed has no
// hours.
import ./lab { Colleague, colleague, Lab, new_lab, since }

// The texts are the ids of entries, by their trainee and day.
pub data Crew { lab: Lab, di: Colleague, ed: Colleague, cy_8: Text, cy_10: Text, di_12: Text }

pub fn new_crew() -> Crew {
  (lab, di, ed) = (new_lab(), colleague("Di"), colleague("Ed"))
  _ = lab.train(lab.bo, lab.ann, 2, 600)
  (cy_8, cy_10) = (lab.train(lab.cy, lab.bo, 8, 360), lab.train(lab.cy, lab.bo, 10, 240))
  di_12 = lab.train(di, lab.cy, 12, 600)
  _ = lab.train(lab.cy, lab.ann, 15, 240)
  Crew { lab, di, ed, cy_8, cy_10, di_12 }
}

// Bo is suspended from February 16 until a refresher of 4 hours, and has done 3 that count. Returns
// the entry that Cy signed.
pub fn Crew.begin_refresher(self) -> Text {
  lab = @lab
  _ = lab.suspend(lab.bo, since(16, :refresher(4)))
  _ = (lab.train(lab.bo, lab.ann, 16, 120), lab.train(lab.bo, @ed, 19, 60))
  lab.train(lab.bo, lab.cy, 18, 180)
}

// Bo finishes on the 22nd, and signs for Ed that day and the next. Returns those three entries.
pub fn Crew.finish_refresher(self) -> (Text, Text, Text) {
  lab = @lab
  (
    lab.train(lab.bo, lab.ann, 22, 60),
    lab.train(@ed, lab.bo, 22, 60),
    lab.train(@ed, lab.bo, 23, 600),
  )
}
