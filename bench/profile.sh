#!/bin/sh
# The load that src/main.counts is taken on: stet build --profile -- bench/profile.sh
set -e

bench/hosting.py 10000 > tmp/in-order
shuf tmp/in-order > tmp/shuffled
head -n 1000000 tmp/shuffled > tmp/earlier
{
  tmp/main tmp/shuffled
  tmp/main tmp/shuffled --memory 64M
  tmp/main tmp/shuffled --list folders
  cat tmp/in-order | tmp/main
  head -n 2000000 tmp/shuffled | tmp/main --list files
  head -n 2000000 tmp/shuffled | tmp/main --share 0.001
  sed '1~3s/$/.1/' tmp/earlier | tmp/main --since tmp/earlier
  sed '1~3s/$/.1/' tmp/earlier | tmp/main --since tmp/earlier --list files
} > /dev/null
rm tmp/in-order tmp/shuffled tmp/earlier
