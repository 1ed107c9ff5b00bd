# Notes

## Open questions about the spec
- **Which two survey tools are these?** The spec names no formats, so README.md defines them.
- **Does the new tool ignore an answer to a question that it has hidden?** The conditions take it
  that it does. Otherwise each would have to repeat the conditions of the questions that it names.
- **How can someone who gave up be told from someone who skipped the rest?** The responses don't say
  where a person left. A blank required question shows it, so the questions after one count as never
  asked. Blank optional questions before it, or at the end of a path, count as skipped.

## What must always hold
1. The same answers lead through the same questions, in the same order, in both versions.
2. A condition only mentions earlier questions.
3. An answer left on an abandoned path is reported. It's never counted, and never decides what else
   the person was asked.
4. A question is marked as skipped only for someone who was asked it, and as not asked only for
   someone who wasn't.
5. Every answer on a person's path is carried across unchanged.
6. A question is reported as unreachable exactly when no answers lead to it.
7. A run writes all of its files or none, and never overwrites anything.
