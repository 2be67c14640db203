// What a triangle's shell stands for.
#ifndef ROLE_H
#define ROLE_H

#include <stdbool.h>

typedef enum {
  ROLE_VOID,
  ROLE_PILLAR,
  ROLE_PILLAR_OR_VOID,  // A pillar whose faces are a void's wherever it's outside the voids.
  ROLE_SCRAP,           // It's passed over, and has no faces.
} ShellRole;

static inline bool is_pillar(ShellRole role) {
  return role == ROLE_PILLAR || role == ROLE_PILLAR_OR_VOID;
}

#endif
