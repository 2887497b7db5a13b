# Site pins

An HTTP service that carries builders' pinned notes from old floor plans to revised ones.
