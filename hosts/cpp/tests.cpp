// Checks that records, failures and text cross between C++ and the library intact.
#include <cstdlib>
#include <iostream>
#include <type_traits>
#include <utility>
#include <vector>

#include "interlinear.hpp"

using namespace interlinear;
using namespace std::string_literals;

#define EXPECT(condition) expect(condition, #condition, __LINE__)

static void expect(bool is_true, const char *condition, int line) {
  if (is_true) return;
  std::cerr << "tests.cpp:" << line << ": failed: " << condition << "\n";
  std::exit(1);
}

template <typename Call> static std::string error_of(Call call) {
  try {
    call();
  } catch (const Error &error) {
    return error.what();
  }
  return "";
}

// Each way to borrow memory has to work on a variable, and be refused on a temporary.
template <typename Owner, typename Borrow> constexpr bool needs_a_variable(Borrow) {
  return std::is_invocable_v<Borrow, Owner &> && !std::is_invocable_v<Borrow, Owner> &&
         !std::is_invocable_v<Borrow, const Owner>;
}

#define AS_PASSED(owner) std::forward<decltype(owner)>(owner)

constexpr auto by_star = [](auto &&owner) -> decltype(void(*AS_PASSED(owner))) {};
constexpr auto by_arrow = [](auto &&owner) -> decltype(void(AS_PASSED(owner).operator->())) {};
constexpr auto by_lending = [](auto &&owner) -> decltype(void(lend(AS_PASSED(owner)))) {};

static_assert(needs_a_variable<decltype(wrap_words({}, 1))>(by_star));
static_assert(needs_a_variable<decltype(wrap_words({}, 1))>(by_arrow));
static_assert(needs_a_variable<decltype(write_booklet({}, 1))>(by_star));
static_assert(needs_a_variable<decltype(write_booklet({}, 1))>(by_arrow));
static_assert(needs_a_variable<Notes>(by_arrow));
static_assert(needs_a_variable<std::string>(by_lending));
static_assert(needs_a_variable<std::vector<interlinear_Text>>(by_lending));
static_assert(needs_a_variable<Choice>(by_lending));

// This is aligned by bytes, and "-a" has no meaning.
static const std::string by_bytes =
    "\\id Dok\n"
    "\\ref 1\n"
    "\\tx ŋɨŋam     i\n"
    "\\mb ŋɨŋ -a -m i\n"
    "\\ge dog       PL 3\n"
    "\\ft Dogs.\n";

static const interlinear_Sentence &first_sentence(const Notes &notes) {
  return notes->stories.data[0].sentences.data[0];
}

static void records_are_nested() {
  Notes notes{std::string(by_bytes)};  // The text is gone after this line.
  EXPECT(notes->stories.size == 1 && view(notes->stories.data[0].title) == "Dok");
  const auto &sentence = first_sentence(notes);
  EXPECT(view(sentence.reference) == "1" && view(sentence.translation) == "Dogs.");
  EXPECT(sentence.alignments.data[0].counting == interlinear_Counting_bytes);

  std::vector<std::string> links;
  for (const auto &word : items(sentence.words)) {
    for (const auto &part : items(word.parts)) {
      links.emplace_back(view(part.text));
      for (const auto &meaning : items(part.meanings)) links.back().append("=").append(view(meaning));
    }
  }
  EXPECT((links == std::vector<std::string>{"ŋɨŋ=dog", "-a", "-m=PL", "i=3"}));
}

static void mismatches_are_reported() {
  Notes notes(by_bytes);
  const auto *words = first_sentence(notes).words.data;
  EXPECT(words[0].flag.is_some && words[0].flag.value == interlinear_Flag_counts_differ);
  EXPECT(!words[1].flag.is_some);
  EXPECT(notes->mismatches.size == 1 && notes->mismatches.data[0].line == 3);
  EXPECT(describe(notes->mismatches.data[0]) == "word 1, \"ŋɨŋam\", has 3 parts but 2 meanings");
}

static void words_wrap_whole() {
  Notes notes(by_bytes);
  auto blocks = wrap_words(first_sentence(notes).words, 10);
  EXPECT(blocks->size == 2 && blocks->data[1].first_word == 1);
  EXPECT(view(blocks->data[0].parts) == "ŋɨŋ -a -m" && view(blocks->data[0].meanings) == "dog    PL");

  auto booklet = write_booklet(notes->stories, 8);
  EXPECT(view(booklet->text) == "Dok\n===\n\n(1)\nŋɨŋam\nŋɨŋ -a -m\ndog    PL\n\ni\ni\n3\n‘Dogs.’\n");
  EXPECT(booklet->long_lines.size == 2 && booklet->long_lines.data[0] == 6);
}

static void options_are_used() {
  auto options = default_options();
  options.labels.words = lend("t");
  options.counting = {true, interlinear_Counting_bytes};
  Notes notes("\\t a\0b"s, options);
  EXPECT(view(first_sentence(notes).words.data[0].text) == "a\0b"s);
  EXPECT(first_sentence(notes).alignments.data[0].counting == interlinear_Counting_bytes);
}

static void bad_input_throws_and_harms_nothing_else() {
  Notes notes(by_bytes);
  EXPECT(error_of([] { Notes("\\ref 1\n\\tx caf\xe9"); }) == "line 2 isn't UTF-8");

  auto options = default_options();
  options.labels.parts = lend("tx");
  EXPECT(error_of([&] { Notes("", options); }).rfind("the labels must differ", 0) == 0);

  EXPECT(!error_of([&] { write_booklet(notes->stories, 0); }).empty());
  auto booklet = write_booklet(notes->stories, 72);
  EXPECT(booklet->long_lines.size == 0);
}

// The second meanings were typed under the parts as a screen shows them.
static const std::string in_two_languages = by_bytes + "\\gn dok -? -s em\n\\ftn Ol dok.\n";

static void languages_are_kept_apart() {
  Notes notes(in_two_languages);
  const auto &sentence = first_sentence(notes);
  EXPECT(view(sentence.translation) == "Dogs." && view(sentence.second_translation) == "Ol dok.");
  const auto &word = sentence.words.data[0];
  const auto &stem = word.parts.data[0];
  EXPECT(view(stem.meanings.data[0]) == "dog" && view(stem.second_meanings.data[0]) == "dok");
  EXPECT(word.second_flag.is_some && word.second_flag.value == interlinear_Flag_unknown_meaning);
  EXPECT(notes->mismatches.size == 2);
  EXPECT(notes->mismatches.data[1].problem.kind == interlinear_Problem_second_flagged_word);
}

static void lines_can_be_chosen() {
  Notes notes(in_two_languages);
  const auto &words = first_sentence(notes).words;
  auto blocks = wrap_words(words, 40, parse_choice("gn"));
  EXPECT(view(blocks->data[0].second_meanings) == "dok -? -s  em");
  EXPECT(view(blocks->data[0].parts).empty() && view(blocks->data[0].meanings).empty());

  using Kinds = std::vector<interlinear_LineKind>;
  for (const Kinds &refused : {Kinds{}, Kinds{interlinear_LineKind_parts, interlinear_LineKind_parts}, Kinds{6}}) {
    EXPECT(!error_of([&] { wrap_words(words, 40, refused); }).empty());
    EXPECT(!error_of([&] { write_booklet(notes->stories, 40, false, refused); }).empty());
  }
}

static void a_height_gives_numbered_pages() {
  Notes notes("\\tx go");
  auto shortest = write_booklet(notes->stories, 72, false, {}, 8);
  EXPECT(view(shortest->text) == "go\n\n\n\n\n\n\n[1]\n");
  auto tallest = write_booklet(notes->stories, 72, false, {}, 1000);
  EXPECT(view(tallest->text) == "go" + std::string(999, '\n') + "[1]\n");

  for (int64_t refused : std::vector<int64_t>{-8, 0, 7, 1001, (int64_t{1} << 32) + 8}) {
    EXPECT(!error_of([&] { write_booklet(notes->stories, 72, false, {}, refused); }).empty());
    EXPECT(!error_of([&] { write_booklet({}, 72, false, {}, refused); }).empty());
  }
}

static void empty_notes_are_fine() {
  Notes notes{std::string_view()};
  auto booklet = write_booklet(notes->stories, 72);
  EXPECT(notes->stories.size == 0 && view(booklet->text).empty());
}

int main() {
  records_are_nested();
  mismatches_are_reported();
  words_wrap_whole();
  options_are_used();
  bad_input_throws_and_harms_nothing_else();
  languages_are_kept_apart();
  lines_can_be_chosen();
  a_height_gives_numbered_pages();
  empty_notes_are_fine();
}
