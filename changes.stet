// Finds the answers that differ from the overall one.

const block_size = 256

type Count = Int where 0 <= it <= block_size

// Returns the labels of those answers, in order. Usually nearly all differ or nearly none, so it
// counts them in each block first, which takes no branches.
internal simd fn labels_of<Label: Copy, Answer: Equal>(
  labels: [Label],
  answers: [Answer],
  overall: Answer,
) -> List<Label> {
  require labels.size == answers.size
  claim identical(result, changed(labels, answers, overall, labels.size))

  counts = List<Count>.filled_by(answers.size / block_size, block => {
    answers.chunk(block, block_size).count(answer => overall != answer)
  })

  var most = answers.size % block_size
  for count in counts { most += count }

  var found = List<Label>()
  found.reserve_exact(most)
  for block in 0..counts.size + 1 {
    spec start = min(block * block_size, labels.size)

    invariant identical(found, changed(labels, answers, overall, start))

    proof whole_run(labels, answers, overall, start, min(start + block_size, labels.size))
    own = labels.chunk_up_to(block, block_size)
    if counts.get(block) == block_size {
      found.extend(own)
    } else if counts.get(block) != 0 {
      for k, answer in answers.chunk_up_to(block, block_size) {
        invariant identical(found, changed(labels, answers, overall, start + k))

        if overall != answer { found.push(own[k]) }
      }
    }
  }

  found
}

// The labels of those of the first `count` answers that differ from the overall one.
pub spec fn changed<Label: Copy, Answer: Equal>(
  labels: [Label],
  answers: [Answer],
  overall: Answer,
  count: Int,
) -> [Label] {
  require 0 <= count <= labels.size, labels.size == answers.size
  claim identical(
    result,
    range_list(0, count).filter(at => overall != answers[at]).map(at => labels[at]),
  )

  if count == 0 { return [] }
  before = changed(labels, answers, overall, count - 1)
  if overall != answers[count - 1] { before + labels[count - 1..count] } else { before }
}

// If all of a run's answers differ, it gives all its labels, and if none do, it gives none.
proof fn whole_run<Label: Copy, Answer: Equal>(
  labels: [Label],
  answers: [Answer],
  overall: Answer,
  from: Int,
  to: Int,
) {
  require 0 <= from <= to <= labels.size, labels.size == answers.size

  count = answers[from..to].count(answer => overall != answer)
  before = changed(labels, answers, overall, from)
  claim if count == 0 { identical(changed(labels, answers, overall, to), before) }
  claim if count == to - from {
    identical(changed(labels, answers, overall, to), before + labels[from..to])
  }

  if from < to { whole_run(labels, answers, overall, from, to - 1) }
}
