// The library for C++17. It frees what the library returns, and turns each way that a call can go
// wrong into an exception. The records themselves are described in the generated interlinear.h.
#pragma once

#include <memory>
#include <optional>
#include <stdexcept>
#include <string>
#include <string_view>
#include <type_traits>
#include <vector>

// Otherwise the records are hidden types, and g++ warns about each class that holds one.
#define STET_HIDES_NOTHING
#include "interlinear.h"

namespace interlinear {

struct Error : std::runtime_error {
  using std::runtime_error::runtime_error;
};

// The library's text has no zero byte after it, so read it through this.
inline std::string_view view(const interlinear_Text &text) { return {text.data, text.size}; }

// Lends a string to the library. It has to outlive the call that it's passed to.
inline interlinear_Text lend(std::string_view text) { return {text.data(), text.size(), 0}; }

// A temporary string would be gone by then. This is a template so that a literal doesn't match it.
template <typename Char> void lend(const std::basic_string<Char> &&) = delete;

// Lends a list of lent strings in the same way. The library only reads it.
inline interlinear_TextList lend(std::vector<interlinear_Text> &texts) { return {texts.data(), texts.size(), 0}; }

template <typename Item> struct Items {
  const Item *first, *last;
  const Item *begin() const { return first; }
  const Item *end() const { return last; }
};

// Lets a `for` loop go over any of the library's lists.
template <typename List> auto items(const List &list) {
  return Items<std::remove_pointer_t<decltype(list.data)>>{list.data, list.data + list.size};
}

// A result of the library's, with the memory that it points into. Each has a heap to itself,
// because a call that stops loses everything in its heap. Only a variable can be looked into,
// since a temporary in the head of a `for` loop is freed before the loop runs.
template <typename Value> class Owned {
 public:
  // `call` is given a heap and a place for its result, and returns the library's status.
  template <typename Call> static Owned from(Call call) {
    Owned owned;
    if (call(owned.heap_.get(), &owned.value_) != interlinear_RETURNED) throw Error(interlinear_stopped());
    return owned;
  }

  const Value &operator*() const & { return value_; }
  const Value *operator->() const & { return &value_; }
  const Value &operator*() const && = delete;   // Keep the result in a variable first.
  const Value *operator->() const && = delete;  // Keep the result in a variable first.

 private:
  struct FreeHeap {
    void operator()(interlinear_Heap *heap) const {
      interlinear_free_heap(heap);
      delete heap;
    }
  };

  Owned() = default;
  std::unique_ptr<interlinear_Heap, FreeHeap> heap_{new interlinear_Heap{}};
  Value value_{};
};

inline std::string describe(const interlinear_Mismatch &mismatch) {
  auto description = Owned<interlinear_Text>::from(
      [&](auto heap, auto text) { return interlinear_try_Mismatch_describe(heap, &mismatch, text); });
  return std::string(view(*description));
}

inline std::string describe(const interlinear_ReadError &error) {
  auto description = Owned<interlinear_Text>::from(
      [&](auto heap, auto text) { return interlinear_try_ReadError_describe(heap, &error, text); });
  return std::string(view(*description));
}

inline std::string describe(const interlinear_IncompleteSentence &sentence) {
  auto description = Owned<interlinear_Text>::from(
      [&](auto heap, auto text) { return interlinear_try_IncompleteSentence_describe(heap, &sentence, text); });
  return std::string(view(*description));
}

// Toolbox's labels, with the counting detected. Change a label with `lend`.
inline interlinear_ReadOptions default_options() {
  static const auto defaults = Owned<interlinear_ReadOptions>::from(interlinear_try_default_options);
  return *defaults;
}

// Notes that have been read. They don't depend on the text that they came from.
class Notes {
 public:
  explicit Notes(std::string_view text, const interlinear_ReadOptions &options = default_options())
      : result_(Result::from([&](auto heap, auto result) {
          interlinear_Bytes bytes{reinterpret_cast<const uint8_t *>(text.data()), text.size()};
          return interlinear_try_read_notes(heap, bytes, &options, result);
        })) {
    if (result_->kind == interlinear_NotesOrReadError_failed) throw Error(describe(result_->failed));
  }

  const interlinear_Notes *operator->() const & { return &result_->ok; }
  const interlinear_Notes *operator->() const && = delete;  // Keep the notes in a variable first.

 private:
  using Result = Owned<interlinear_NotesOrReadError>;
  Result result_;
};

// The lines to print, or nothing for all of them. A call throws if the list is empty or has a repeat.
using Choice = std::optional<std::vector<interlinear_LineKind>>;

inline interlinear_LineKindListOrNone lend(Choice &choice) {
  if (!choice) return {};
  return {true, {choice->data(), choice->size(), 0}};
}

// Reads a list such as "gn,ftn", and throws if it's refused.
inline Choice parse_choice(std::string_view names) {
  auto parsed = Owned<interlinear_LineKindListOrNone>::from([&](auto heap, auto result) {
    interlinear_Bytes bytes{reinterpret_cast<const uint8_t *>(names.data()), names.size()};
    return interlinear_try_parse_choice(heap, bytes, result);
  });
  if (!parsed->is_some) throw Error("choose one or more of tx, mb, ge, gn, ft and ftn, once each, with commas between");
  auto kinds = items(parsed->value);
  return std::vector(kinds.begin(), kinds.end());
}

inline Owned<interlinear_BlockList> wrap_words(const interlinear_WordList &words, int64_t width, Choice choice = {}) {
  return Owned<interlinear_BlockList>::from([&](auto heap, auto blocks) {
    return interlinear_try_wrap_words(heap, {words.data, words.size}, width, lend(choice), blocks);
  });
}

// With a height, the booklet is on numbered pages of that many lines. It throws unless that's 8 to 1000.
inline Owned<interlinear_Booklet> write_booklet(const interlinear_StoryList &stories, int64_t width,
                                                bool marks_flags = false, Choice choice = {},
                                                std::optional<int64_t> height = {}) {
  interlinear_Layout layout{};
  layout.width = width;
  layout.marks_flags = marks_flags;
  layout.choice = lend(choice);
  if (height) layout.height = {true, *height};
  return Owned<interlinear_Booklet>::from([&](auto heap, auto booklet) {
    return interlinear_try_write_booklet(heap, {stories.data, stories.size}, &layout, booklet);
  });
}

}  // namespace interlinear
