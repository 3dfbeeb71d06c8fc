fn message(problem: Problem) -> Text { "{problem}" }

test message {
  :stray_brace(4)       => "the brace at byte 4 isn't doubled or part of a placeholder"
  :invented(:single(4)) => `{4/} isn't in the original`
  :repeated(:open(1))   => `{1} is used more than once`
  :lost(:close(2))      => `{/2} is missing`
  :backwards(1)         => `{/1} comes before {1}`
  :crossed(1, 2)        => `the pairs {1} and {2} cross`
  :blank                => "the rewrite is blank"
  :emptied(2)           => `the pair {2} has nothing left in it`
}
