// A small caller: prints a file of field notes as a booklet, and lists what needs checking.
#include <charconv>
#include <fstream>
#include <iostream>
#include <optional>
#include <vector>

#include "interlinear.hpp"

using namespace interlinear;

enum ExitCode { all_well = 0, needs_checking = 1, failed = 2 };

struct Request {
  std::string path;
  int64_t width = 72;
  std::optional<int64_t> height;
  bool is_proof = false;
  Choice choice;
  std::vector<interlinear_Text> other_labels;
};

static std::optional<int64_t> parse_number(std::string_view text) {
  int64_t number = 0;
  auto [end, error] = std::from_chars(text.data(), text.data() + text.size(), number);
  if (error != std::errc() || end != text.data() + text.size()) return {};
  return number;
}

static std::optional<Request> parse_arguments(int count, char **arguments) {
  Request request;
  for (int at = 1; at < count; at++) {
    std::string_view argument = arguments[at];
    if (argument == "--proof") {
      request.is_proof = true;
    } else if (argument == "--other" && at + 1 < count) {
      request.other_labels.push_back(lend(arguments[++at]));
    } else if (argument == "--show" && at + 1 < count) {
      try {
        request.choice = parse_choice(arguments[++at]);
      } catch (const Error &error) {
        std::cerr << "--show: " << error.what() << "\n";
        return {};
      }
    } else if (argument == "--width" && at + 1 < count) {
      auto width = parse_number(arguments[++at]);
      if (!width || *width < 1) return {};
      request.width = *width;
    } else if (argument == "--height" && at + 1 < count) {
      request.height = parse_number(arguments[++at]);
      if (!request.height || *request.height < 8 || *request.height > 1000) {
        std::cerr << "--height: choose from 8 to 1000 lines\n";
        return {};
      }
    } else if (request.path.empty() && argument.substr(0, 1) != "-") {
      request.path = argument;
    } else {
      return {};
    }
  }
  if (request.path.empty()) return {};
  return request;
}

static std::string read_file(const std::string &path) {
  std::ifstream file(path, std::ios::binary);
  std::string text;
  char chunk[1 << 16];
  while (file.read(chunk, sizeof chunk) || file.gcount() > 0) text.append(chunk, file.gcount());
  if (!file.eof()) throw Error("can't be read");
  return text;
}

static ExitCode print_booklet(Request request) {
  auto options = default_options();
  options.labels.others = lend(request.other_labels);
  Notes notes(read_file(request.path), options);
  auto booklet = write_booklet(notes->stories, request.width, request.is_proof, request.choice, request.height);
  if (!(std::cout << view(booklet->text) << std::flush)) throw Error("the booklet couldn't be written");

  std::string report;
  for (const auto &mismatch : items(notes->mismatches)) {
    report += request.path + ":" + std::to_string(mismatch.line) + ": " + describe(mismatch) + "\n";
  }
  for (const auto &sentence : items(booklet->incomplete_sentences)) {
    report += request.path + ":" + std::to_string(sentence.line) + ": " + describe(sentence) + "\n";
  }
  for (auto line : items(booklet->long_lines)) {
    report += "line " + std::to_string(line) + " of the booklet is wider than the page\n";
  }
  std::cerr << report;
  return report.empty() ? all_well : needs_checking;
}

int main(int count, char **arguments) {
  auto request = parse_arguments(count, arguments);
  if (!request) {
    std::cerr << "usage: notebook [--width COLUMNS] [--height N] [--proof] [--show LINES] [--other LABEL]... FILE\n";
    return failed;
  }

  try {
    return print_booklet(*request);
  } catch (const std::exception &error) {
    std::cerr << request->path << ": " << error.what() << "\n";
    return failed;
  }
}
