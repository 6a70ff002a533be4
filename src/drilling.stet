// The three kinds of cube, as a sheet lists them and as the guide lists a chain in the file.
import ./chain { Chain }

pub table Drilling | title: Str | instructions: Str {
  end              | "End"      | "Drill right through, and widen one opening to hide a knot."
  straight         | "Straight" | "Drill right through, from one face to the opposite one."
  elbow            | "Elbow"    | "Drill to the center from two faces that share an edge."
}

// Returns how to drill each cube, in the order in which they're threaded.
pub fn drillings(chain: Chain) -> List<Drilling> {
  claim result.size == chain.cube_count() and result[0] is :end and result[result.size - 1] is :end
  claim every i in 0..chain.joints.size {
    result[i + 1] == if chain.joints[i] is :straight { Drilling.straight } else { :elbow }
  }

  inner = chain.joints.map(joint => match joint {
    :straight => Drilling.straight
    :elbow => :elbow
  })

  [Drilling.end] + inner + [Drilling.end]
}
