// The C side of glibc.stet.
#ifndef _GNU_SOURCE
#define _GNU_SOURCE  // For strptime and timegm.
#endif
#include <string.h>
#include <time.h>
#include "stet.h"

static bool is_same_moment(const struct tm *a, const struct tm *b) {
  return a->tm_year == b->tm_year && a->tm_mon == b->tm_mon && a->tm_mday == b->tm_mday &&
         a->tm_hour == b->tm_hour && a->tm_min == b->tm_min && a->tm_sec == b->tm_sec;
}

static IntOrNone glibc_seconds_since_epoch(Text text, Text format) {
  const IntOrNone none = {.is_some = false};
  if (strlen(format.data) != format.size) return none;

  // strptime stops at a zero byte, so compare with the text's real end.
  struct tm written = {.tm_year = 70, .tm_mday = 1};
  if (strptime(text.data, format.data, &written) != text.data + text.size) return none;

  // strptime accepts February 30 and a 61st second. timegm rolls those over, which gives them away.
  struct tm normalized = written;
  time_t seconds = timegm(&normalized);
  if (!is_same_moment(&written, &normalized)) return none;

  return (IntOrNone){.is_some = true, .value = seconds};
}
