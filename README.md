# survey-jumps

Converts a questionnaire built on forward jumps into one where each question has a display
condition, and carries the existing responses across.
