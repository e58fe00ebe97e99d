// Counts how many of a file's stacks fit each ruler best.

import ./columns { Counting }
import ./fits { Fit }
import ./outline { Outline, SentenceOutline, Stack, StoryOutline }
import ./rulers { Ruler }

// What a whole file shows about its rulers.
pub type Survey {
  pub readonly rulers: List<Ruler>,
  // By counting. A stack counts once here, even if it fits both of a counting's rulers best.
  counts: [Int; 3] = [0; 3],
  // By counting, and then by whether the label is counted.
  ruler_counts: [[Size; 2]; 3] = [[0; 2]; 3],
}

pub fn Survey.new(rulers: [Ruler]) -> Survey { Survey { rulers } }

// How many stacks fit this counting best.
pub fn Survey.count(self, counting: Counting) -> Int { @counts[Int(counting)] }

// How many stacks fit this ruler best.
pub fn Survey.ruler_count(self, ruler: Ruler) -> Size {
  @ruler_counts[Int(ruler.counting)][Int(ruler.counts_label)]
}

pub fn Survey.of(outline: Outline, rulers: [Ruler]) -> Survey {
  claim result.rulers == rulers

  // Each stack counts once for every counting that fits it best, wherever it is in the file.
  claim every counting: Counting {
    result.count(counting) == count_in_stories(counting, outline.stories, rulers)
  }

  var survey = Survey.new(rulers)
  for story in outline.stories {
    spec before_story = survey
    for index, sentence in story.sentences {
      invariant every counting: Counting {
        survey.count(counting)
          == before_story.count(counting)
            + count_in_sentences(counting, story.sentences[..index], rulers)
      }

      spec before = survey
      for done, stack in sentence.stacks {
        invariant every counting: Counting {
          survey.count(counting)
            == before.count(counting) + count_in_stacks(counting, sentence.stacks[..done], rulers)
        }

        survey.add(rulers.map(ruler => ruler.grid(stack).fit()))
      }
    }
  }

  survey
}

spec fn count_in_stories(counting: Counting, stories: [StoryOutline], rulers: [Ruler]) -> Int {
  stories.sum(story => count_in_sentences(counting, story.sentences, rulers))
}

spec fn count_in_sentences(
  counting: Counting,
  sentences: [SentenceOutline],
  rulers: [Ruler],
) -> Int {
  sentences.sum(sentence => count_in_stacks(counting, sentence.stacks, rulers))
}

spec fn count_in_stacks(counting: Counting, stacks: [Stack], rulers: [Ruler]) -> Int {
  stacks.count(stack => fits_best(counting, rulers.map(ruler => ruler.grid(stack).fit()), rulers))
}

spec fn fits_best(counting: Counting, fits: [Fit], rulers: [Ruler]) -> Bool {
  opaque

  any at, fit in fits {
    rulers.get(at)?.counting == counting
      and every other in fits { fit.fine_rank() <= other.fine_rank() }
  }
}

// Counts one stack, once for each counting that fits it best.
pub fn Survey.add(edit self, fits: [Fit]) {
  require fits.size == @rulers.size
  claim @rulers == old @rulers
  claim every counting: Counting {
    @count(counting) == (old self).count(counting) + Int(fits_best(counting, fits, @rulers))
  }

  ranks = fits.map(fit => fit.fine_rank())
  best = ranks.min()
  var is_best = [false; 3]
  for at, ruler in @rulers {
    invariant every counting: Counting {
      is_best[Int(counting)]
        == any done in 0..at { @rulers[done].counting == counting and ranks[done] == best }
    }

    if ranks[at] != best { continue }
    @ruler_counts[Int(ruler.counting)][Int(ruler.counts_label)] += 1
    is_best[Int(ruler.counting)] = true
  }

  for at in 0..is_best.size { @counts[at] += Int(is_best[at]) }
}
