# Copies README.md's code blocks to files in `folder`. Example N goes to exampleN.stet, and what it
# should print to exampleN.expected. The commands before the first example go to setup.sh.
/^```sh$/ && count == 0 { file = folder "/setup.sh"; next }
/^```stet$/ { count += 1; file = folder "/example" count ".stet"; next }
/^```text$/ { file = folder "/example" count ".expected"; next }
/^```/ { file = ""; next }
file != "" { print > file }
