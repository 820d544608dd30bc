// Finds the answers that differ from the overall one.

const block_size = 256

// Returns the labels of those answers, in order. Usually nearly all differ or nearly none, so it
// counts them in each block first, which takes no branches.
pub simd fn labels_of<Label: Copy, Answer: Equal>(
  labels: [Label],
  answers: [Answer],
  overall: Answer,
) -> List<Label> {
  require labels.size == answers.size

  counts = List.filled_by(answers.size / block_size, block => {
    answers.chunk(block, block_size).count(answer => overall != answer)
  })

  var found = List<Label>()
  found.reserve_exact(counts.sum() + answers.size % block_size)
  for block in 0..=counts.size {
    own = labels.chunk_up_to(block, block_size)
    if counts.get(block) == block_size {
      found.extend(own)
    } else if counts.get(block) != 0 {
      for k, answer in answers.chunk_up_to(block, block_size) {
        if overall != answer { found.push(own[k]) }
      }
    }
  }

  found
}
